@import "stet/look";

@palette { color: #f4b43e }

:root {
  --font-heading: "Iowan Old Style", "Palatino Linotype", Georgia, "Liberation Serif", serif;
  --radius: 0.6rem;
  --paper: #fbf3df;
  --ink: #1d2226;
  --red-ink: #c92f26;
  --paint: #e2492f;
  --steel: #cfdbdc;
  --amber: #f4b43e;
  --wood: #dcb273;
  --skip: #7fd6e8;
}

/* The page is always dark, in the colors of the garage door. */
body {
  --background: #0b1c22;
  --foreground: #f6eedb;
  --card: #122a32;
  --muted: #1a3841;
  --secondary: #21454f;
  --secondary-foreground: var(--foreground);
  --accent: #21454f;
  --muted-foreground: #a3bcbd;
  --border: #25464f;
  --primary: var(--amber);
  --primary-foreground: #241703;
  min-height: 100dvh;
  background: var(--background);
  color: var(--foreground);
}

/* A browser won't cancel the moves of a finger that landed on a gliding page. So while such a
   finger has hold of the close-up, scroll_lock.stet stops the page from scrolling at all. The
   gutter keeps the layout from jumping as the scrollbar goes. */
:root:has([data-pins-page="true"]) { overflow: hidden; scrollbar-gutter: stable }

main {
  display: grid;
  grid-template: "header header" auto "ride cards" auto "board cards" 1fr / minmax(0, 1fr) 22rem;
  gap: 0.75rem;
  min-height: min(100dvh, 60rem);
  max-width: 96rem;
  margin: 0 auto;
  padding: 0.75rem 1.25rem;
}

main > header { grid-area: header; display: flex; align-items: center; gap: 0.5rem }
main > header hgroup { display: flex; flex: 1; flex-wrap: wrap; align-items: baseline; gap: 0 1rem }
main > header p { margin: 0; color: var(--muted-foreground) }
h1 { margin: 0; font-size: 1.9rem; font-style: italic; letter-spacing: -0.01em }
h2 { margin: 0; font-size: 1.15rem }

.panel { overflow: hidden; border: 1px solid var(--border); border-radius: 0.9rem; background: var(--card) }
.ride { grid-area: ride }

/* A slider has its name on the left and its value on the right. */
.slider { gap: 0.1rem }
.slider > span { display: flex; justify-content: space-between; gap: 1rem }
.slider b { color: var(--amber); font-weight: 600; font-variant-numeric: tabular-nums }
.slider input { width: 100%; accent-color: var(--amber) }

@media (max-width: 1000px) {
  main { grid-template: "header" "ride" "board" "cards" / minmax(0, 1fr) }
}

@media (max-width: 640px) {
  main { padding-inline: 0.6rem }
  main > header p { display: none }
  h1 { font-size: 1.5rem }
  .button-words { position: absolute; width: 1px; overflow: hidden; clip-path: inset(50%) }
}
