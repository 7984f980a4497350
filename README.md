# auctionsheet
A Stet package that checks a venue's auction settings before a change is approved, and rounds its collars inward to valid ticks.
