@import "stet/look";

@palette { color: #c81e24; gray: warm }

.studio { display: grid; grid-template-rows: auto minmax(0, 1fr); height: 100dvh }
.window { position: relative; background: #f7ecd6 }
.window canvas { position: absolute; inset: 0; width: 100%; height: 100% }
