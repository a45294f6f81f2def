# tinywindow
A sliding-window codec for small devices. SPEC.md describes it.
