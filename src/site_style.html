<style>
  body { max-width: 1100px; margin: 2em auto; padding: 0 1em; color: #27323a; background: #fffdf8;
    font: 16px/1.5 Arial, Helvetica, sans-serif; }
  img { max-width: 100%; border-radius: 10px; box-shadow: 0 1px 6px #0004; }
  details { border-bottom: 1px solid #e4dfd0; padding: 0.5em 0; }
  details p { margin: 0.4em 0 0.4em 1.1em; }
  summary { cursor: pointer; }
  a { color: #2f6fb0; }
</style>
