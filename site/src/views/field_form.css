.danger { overflow-wrap: anywhere }
