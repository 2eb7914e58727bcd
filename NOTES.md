# Notes

## Open questions about the spec
- **Is one lost sample a gap?** Here it is, since it may have been the gust. On a network that loses many datagrams, work may seldom resume.
- **Do lost beacons cost the crew ten minutes?** Here they don't. The listener shows stop while they're missing, and follows the server again once they're back, since the server never lost sight of the wind.
- **Who may send samples and beacons?** The spec doesn't say. Here only those who have the site's key, or anybody on the network could send a crew back up.

## Rules that must always hold
1. One gust at or above the stop speed stops work at once.
2. Nobody is told to resume until the wind has been calm for ten unbroken minutes.
3. Missing samples never count as calm. A gap or a server restart stops work, and the ten minutes begin again.
4. A listener shows stop when it starts, and whenever beacons go missing.
5. A delayed or repeated resume never overrides a newer stop.
6. After ten calm minutes work does resume, and it goes on until there's a reason to stop.
