# Borrowing Blue from the Afternoon

Sunlight pours like syrup over a garden wall. A prism combs it into a dripping rainbow, and a funnel gathers what's left for the flowers. Whatever you catch in a pot goes missing below: take the blue and the cornflowers go black, take the green too and noon becomes a red sunset, take it all and the stars come out.

- **Drag** the three pots, the three prisms and the funnel anywhere.
- **Tap a pot** to tip it over a tree, through a prism or into another pot. **Tap a prism**, or scroll over it, to turn it.
- **Drag through the light** to stir it.
- With a keyboard, N chooses a piece, the arrows move it, and T tips or turns it.
- Or just watch. Until you pick something up, the glassware daydreams through a day of its own. The butterflies follow their colours wherever you take them.

It needs a browser with WebGPU.

    stet run     # serves it at http://127.0.0.1:8080
    stet prove   # proves the claims
    stet test    # runs the tests, which take a few minutes and need Chromium

## Its rules

A ray of sunlight is one grain of each of twelve hues. The grains that are drawn are the ones that the proofs count.

| Rule | Proved | Only tested |
|-|-|-|
| Each grain keeps its colour for life. | Moving a grain can't change its hue, and no grain of any hue is lost, or made by anything but the sun. A grain that's caught, lands or is poured is counted under its own hue. | That grains are drawn in their colours. |
| Violet always bends more than red. | At any one strength of glass, each hue's bend is greater than that of the hue before it, and less than a right angle. | That one prism turns grains in that order, however it's placed. A second prism may turn them back the other way. |
| What's in the pots is what the garden went without. | For each hue, the garden lacks exactly what's in the pots and what's still falling. | Which grains a pot catches, and that falling grains come down in the end. |
| All of it together makes white. | The pots, the air and the garden add up to equal red, green and blue, and to as much as the sun gave. | That blue poured into a pot of the leftover gold comes out within 5% of white. |
| Plants shine only with light that reaches them. | Nothing. | The beds have no red, green or blue that didn't land, pigments add none, and on the screen the cornflowers go black without blue, and the grass and leaves without any light. |

Nothing is proved about motion or the shaders. The page's tests look in the picture for each kind of thing, on a software GPU, so its speed on a real one hasn't been measured.

Where the brief was silent:
- Pots never overflow, and one that's being carried quickly or is tipped collects nothing. Pouring waits while 30,000 grains are in the air.
- Light that lands in the open spreads along the whole border, and light that drips from a tree stays under it. Plants are also lit by light that's falling close by.
- A grain that has been in the air for 40 seconds slips through all glass, so that prisms can't trap it.
- The wall, the soil, the sky and the glass keep a faint light of their own, so that you can find your way at night.

## The code

It's all in site/src. spectrum.stet and ledger.stet have the proved rules, in whole numbers. world.stet moves everything, with glass/ and garden/, and needs no GPU. draw/ has the shaders, starting at picture.stet. visit.stet joins the world to a person's hand or to a routine, and app.stet is the page.

The page uses Stet's look, icons, dialog and shortcuts. It leaves out extra/gestures, which pans and zooms a whole picture while this one carries single pieces, and tooltips, since the buttons say what they do.
