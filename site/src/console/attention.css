.panel { gap: 0.25rem }
.list { max-height: 22rem; overflow: hidden auto; outline: none }
.note { font-style: italic; overflow-wrap: anywhere }
