# Notes

## Open questions about the spec
1. **Where does a mode's pixel clock come from?** A capability set has no timings. We use CTA-861's
   for the HD, 4K and 8K television formats and VESA CVT's for the rest, and CVT-RB (version 1) for
   reduced blanking. A device that uses another timing, such as DMT's, has a slightly different clock.
2. **Which blanking does a pair prefer?** A set only says whether it accepts reduced blanking. A pair
   prefers it when both sides accept it. If either doesn't, it's never used.
3. **What is "below a target"?** We use the spec's order: a smaller area, or the same area at a lower
   refresh. So 3840x2160 at 30 Hz is *not* below 1920x1080 at 60 Hz. A pairing with no mode is below
   every target.
4. **Who hands out keys?** Only the installer, since whoever can get a device's key can replace its set.

## What must always hold
1. The mode I'm told is one that both devices offer, and its pixel clock is within both ceilings.
2. It's the best such mode: none has a larger area, or the same area and a higher refresh, and a
   remaining tie goes to the blanking that the pair prefers.
3. I'm told that there's no mode only when none fits, and then I'm told both ceilings.
4. A device's key replaces its own capability set and nobody else's.
5. Registering again replaces the whole set at once. Nobody sees a mix of the old and the new.
6. When I page through the pairings below a target, I get every one of them, once, and no others.
