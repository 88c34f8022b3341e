.rules h3 { margin: 1.5rem 0 0.3rem; }
.rules p { max-width: 40rem; margin: 0; line-height: 1.6; }
