@import "stet/look";

@palette { color: #a8322a; gray: warm }

body { margin: 0; overflow: hidden }
canvas { position: fixed; inset: 0; width: 100%; height: 100% }
