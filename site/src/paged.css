/* This keeps it clear of the bars that stay at the top and bottom of the window. */
.above { scroll-margin-block: 5rem }
.above input { width: 5.5rem }
