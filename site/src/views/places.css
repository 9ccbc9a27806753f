.sent { padding-block: 0.3rem; text-align: start }
.sent button { font-weight: 600; text-decoration: none }
.sent p { font-size: 0.82rem; font-weight: 400; line-height: 1.6; overflow-wrap: anywhere }
.badge { background: var(--encoding-wash); color: var(--foreground) }
