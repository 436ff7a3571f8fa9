.scroller { overflow-x: auto }

/* What's laid over the picture is sized in cqw, so that it scales with the picture. */
.panorama { position: relative; container-type: inline-size }
svg { display: block; width: 100% }
.pinned { position: sticky; left: 0 }
