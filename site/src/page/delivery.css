.delivery { width: 100%; max-width: 76rem; }
h2 { font-size: 1.6rem; }
.prose { white-space: normal; }
