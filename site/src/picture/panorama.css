.scroller { overflow-x: auto }

/* What's laid over the picture is sized in cqw, so that it scales with the picture. */
.panorama { position: relative; min-width: 1120px; container-type: inline-size }
svg { display: block; width: 100% }
