/* The app's bar stays on top of whatever is scrolled to. */
details { scroll-margin-block: 4rem }
.doubted { overflow-wrap: anywhere }
