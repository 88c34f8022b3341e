@import "stet/look";

@palette { color: #1f5c4a; gray: warm }

:root {
  --font-heading: "Iowan Old Style", "Palatino Linotype", Charter, Georgia, "Liberation Serif", serif;
  --font-size: 15px;
  --radius: 8px;
  --background: light-dark(#fcfaf5, #161513);
  --party: var(--input);

  /* A vote's square that's any narrower can't be seen to be hollow. */
  --least-square: 8px;
}

h1, h2, h3, .brand { font-family: var(--font-heading); letter-spacing: -0.01em; }
h1 { font-size: 2.1rem; line-height: 1.1; }
h2 { font-size: 1.4rem; }
h3 { font-size: 1.15rem; }
.brand { font-size: 1.2rem; }
hgroup p { max-width: 46rem; }

/* Each of these gives its color to whatever inside it uses --party. */
.party-red { --party: light-dark(#c8382f, #ee6a60); }
.party-orange { --party: light-dark(#d9661a, #f59350); }
.party-gold { --party: light-dark(#b98a06, #e3b93c); }
.party-green { --party: light-dark(#4a8f2f, #7cc25e); }
.party-teal { --party: light-dark(#0f8b8d, #45c2c0); }
.party-blue { --party: light-dark(#2b5aa8, #6f9cec); }
.party-violet { --party: light-dark(#8250c4, #b28cec); }
.party-pink { --party: light-dark(#cb4589, #f07fb6); }
.party-brown { --party: light-dark(#87593a, #c0906c); }
.party-none { --party: light-dark(#7d7a73, #a09c94); }

/* The look cuts these lines short, but here they hold names and counts that have to be read. */
.list small { white-space: normal; }

/* At the bottom of the window, a toast would cover the Save button of the next dialog. */
.toasts { --toasts-inset: 3.75rem auto auto 50%; translate: -50% 0; }
