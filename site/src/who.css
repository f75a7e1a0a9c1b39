.name { overflow: hidden }
.address { color: var(--muted-foreground); font-size: .92rem; overflow-wrap: anywhere }
.unusual { font-size: .92rem; font-weight: 600 }
