.stars { flex: none; margin-inline-start: 0.5em; font-style: normal; letter-spacing: 0.08em; }
.stars span { opacity: 0.25; }
.stars .earned { opacity: 1; color: #e08f12; }
footer { display: flex; justify-content: end; margin-top: 1rem; }
li small { white-space: normal; }
