@import "stet/look";

@palette { color: #c81e24; gray: warm }

.studio { display: grid; grid-template-rows: auto minmax(0, 1fr) auto; height: 100dvh }
.studio > :is(header, footer), .tools, .readings { display: flex; align-items: center; gap: 0.5rem }
.window { position: relative; background: #f7ecd6 }
.window canvas { position: absolute; inset: 0; width: 100%; height: 100%; touch-action: none }
.settings { position: absolute; bottom: 0; display: flex }
