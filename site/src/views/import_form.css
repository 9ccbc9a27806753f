.danger { overflow-wrap: anywhere }
textarea { height: 12rem; field-sizing: fixed; font: 0.8rem/1.5 ui-monospace, monospace }
