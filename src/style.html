<style>
  body { max-width: 40rem; margin: 2rem auto; padding: 0 1rem; font: 1.125rem/1.55 Georgia, serif; color: #1c1c1c; }
  a { color: #16467a; }
  h1 { margin: .25rem 0; font-size: 2.25rem; line-height: 1.15; }
  h2 { font-size: 1.15rem; }
  nav, .kicker, .byline, .pages, .missing, figcaption { font: .9rem/1.4 system-ui, sans-serif; }
  nav { margin-bottom: 1.5rem; padding-bottom: .5rem; border-bottom: 1px solid #bbb; }
  header p { margin: .25rem 0; }
  .kicker, .byline { font-weight: bold; }
  .deck { font-size: 1.3rem; color: #444; }
  .pages, figcaption { color: #555; }
  .missing { padding: .75rem; background: #fdf3d7; }
  figure { margin: 1.5rem 0; }
  img { max-width: 100%; }
  blockquote { margin: 1.5rem 0; padding-left: 1rem; border-left: 3px solid #bbb; font-style: italic; }
  li { margin: .5rem 0; }
</style>
