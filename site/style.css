@import "stet/look";
@palette { color: #8fc3e6; gray: cool }

:root { --radius: 10px; --font-size: 14px; --font-heading: "Iowan Old Style", Palatino, Georgia, serif; }
html, body { height: 100%; overflow: hidden; background: #1b2530; }
canvas { position: fixed; inset: 0; width: 100%; height: 100%; touch-action: none; cursor: crosshair; }

.panel {
  padding: 12px 14px;
  border-radius: 14px;
  color: #f1f5f8;
  background: rgb(20 30 40 / 0.78);
  box-shadow: 0 2px 14px rgb(10 20 30 / 0.25);
}

.notice { position: fixed; top: 50%; left: 50%; translate: -50% -50%; }

/* Only the buttons take the pointer, so the valley can be painted right up to them. */
.toolbar {
  position: fixed;
  inset: auto 8px 14px;
  display: grid;
  justify-items: center;
  gap: 6px;
  pointer-events: none;
}
.toolbar .panel { --gap: 2px; padding: 5px; flex-wrap: nowrap; pointer-events: auto; }
.toolbar button { color: inherit; }
.toolbar button[aria-pressed="true"] { color: #14202b; background: #eaf3fa; }
.hint {
  margin: 0;
  padding: 2px 12px;
  border-radius: 12px;
  color: white;
  background: rgb(20 30 40 / 0.6);
  font-size: 13px;
  text-align: center;
}
.toolbar hr { width: 1px; height: 22px; margin: 0 4px; border: 0; background: rgb(255 255 255 / 0.25); }

canvas.is-looking { cursor: grab; }
.zoom { position: fixed; right: 6px; bottom: 6px; }
