.delivery { width: 100%; max-width: 76rem; }
h2 { font-size: 1.6rem; }
.prose { display: block; min-width: 9rem; padding-block: 0.35rem; font-size: 0.9rem; white-space: normal; }
