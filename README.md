# Borrowing Blue from the Afternoon

Sunlight pours like syrup over a garden wall. A prism combs it into a dripping rainbow, and a funnel gathers what's left for the flowers. Whatever you catch in a pot goes missing below: take the blue and the cornflowers go black, take the green too and noon becomes a red sunset, take it all and the stars come out.

- **Drag** the three pots, the three prisms and the funnel anywhere.
- **Tap a pot** to tip it over a tree, through a prism or into another pot. **Tap a prism**, or scroll over it, to turn it.
- **Drag through the light** to stir it.
- **Take up the brush**, and drag on the wall to paint with a pot's light. **The sponge** lets it run down again.
- **Undo**, or Ctrl+Z (Cmd+Z on a Mac), puts your last stroke back in its pot.
- With a keyboard, N chooses a piece, the arrows move it, and T tips or turns it. Shift with left or right turns a prism finely, and S stirs the light around the piece. B takes up the brush and W the sponge. The arrows then move the tool, and D presses it to the wall or lifts it. N goes through the glass and back to the tool, and T chooses a pot for the brush.
- Or just watch. Until you pick something up, the glassware daydreams through a day of its own. The butterflies follow their colours wherever you take them.

It needs a browser with WebGPU.

    stet run     # serves it at http://127.0.0.1:8080
    stet prove   # proves the claims
    stet test    # runs the tests, which take a few minutes and need Chromium

## Its rules

A ray of sunlight is one grain of each of twelve hues. The grains that are drawn are the ones that the proofs count. A grain is sunlight until a pot collects it, and from then on it's paint. The world moves in steps, 60 to the second. The wall keeps its paint in small spots, and the flower border keeps its light in a row of beds.

The proofs count grains and amounts of light. Under every rule, three things are only tested: how the page reads the pointer, the keys and the buttons, the paths that grains take, and the picture. REVIEWS.md has the reviews so far.

**Each grain keeps its colour for life.**
- Proved: moving a grain can't change its hue, and no grain is lost, or made by anything but the sun. A grain that's caught, lands, is poured, painted, washed off or taken back is counted under its own hue.
- Only tested: that grains are drawn in their colours.

**Violet always bends more than red,** at each meeting with a prism. A later meeting, with that prism or another, may bend a grain back.
- Proved: a prism picks a larger turn for any violet grain than for any red one, wherever and however each meets the glass. For grains that arrive together, the turns are all to one side, grow from each hue to the next, and are less than a right angle. A prism turns a grain as it enters, and not again until the grain has got clear and come back.
- The proof stops at the angle that's picked.
- Only tested: where a prism's faces are, and that it acts on every grain that reaches it, unless that's in a pot or has been in the air for 40 seconds. That a ray's grains stay together until they meet one, and that their paths then fan out in order, under gravity and while the prism is carried and turned.

**What's in the pots and on the wall is what the garden went without.**
- Proved: for each hue, the garden lacks exactly what's in the pots, on the wall and still falling. The caption that the garden has every colour is only picked while the pots are empty and the wall is bare. While they are, and only then, the count of borrowed grains is 0. The caption is then that one or "The light is taking the long way round.", so it never names a missing colour or any hour but noon.
- Only tested: which of those two is picked, and the other captions while anything is borrowed.
- Proved: a falling grain only goes into an upright pot that it's inside. An upright pot loses nothing as time passes. Pouring a pot that's on its side always lets some of its paint go, and takes none from the others. With no tool in hand, nothing that you do but Undo moves a grain by itself.
- Only tested: when a pot tips, and that it then goes on pouring. That a resting, upright pot keeps the light that falls into it, whatever overlaps it and however long that light has been in the air, and that falling grains come down in the end. That "Pour it all back" leaves the pots empty and the wall bare, and that the page keeps its paint through a new seed or a lost GPU, even in a hidden tab.

**Paint stays on the wall, grain for grain, until it's washed off or undone.**
- Proved: each grain that the brush lays leaves the chosen pot and is added to one spot, under its own hue. The brush touches no other pot, and moves no paint that's already on the wall. The sponge takes nothing from a pot. The brush never changes pots as time passes.
- Proved: as time passes, unwashed paint stays just as it is, whatever the window's shape, unless the world is pouring it all back. No button but Undo moves any by itself. Washed paint leaves the wall as paint, and only a grain a step while the sky is crowded.
- Only tested: that the pouring back starts with its button, and stops when it's called off. Which pot is chosen, where the wall's edges are, which spots a stroke reaches, and how many grains of each hue it takes. Which paint the sponge touches, and that all of that runs off, from where it was. That the page draws the wall's paint in its place and its colour, and again after a new seed, a resize or a lost GPU.

**Undo takes off only its stroke's paint, and that goes to the pot that it came from.**
- Proved: each grain that's laid is recorded in the newest stroke, with its spot, its hue and its pot. A new stroke only pushes out the oldest of 20. Undo takes from each spot exactly what's recorded for the last stroke that has any paint left, and adds just that to the stroke's pot. The rest of the wall, the earlier strokes' records, the other pots, the air and the garden are left as they were. So are the glass, the seed, the daydream, and which tool and pot are chosen. With nothing to undo, nothing changes.
- Proved: paint that's washed is dropped from its stroke's record, so Undo can't take another stroke's in its place. A new seed drops nothing from the records, and nor does time, unless the world is pouring it all back.
- Only tested: where one stroke ends and the next begins, and so that a drag which lays no paint doesn't count. That a stroke lays no more once it's been undone, and that the page stops calling its pot dry. The button and its dimming, the keys, that the paint leaves the picture, and that Undo outlasts a lost GPU.

**Only the pots take light from the garden.** Sunlight that drips from a tree lights the border, the other trees and the sky as it would from that spot in the open. Paint that drips from a tree stays under it, and paint that lands in the open spreads. A tree blazes with either.
- Proved: the sun gives only sunlight, a pot pours only paint, and nothing that a falling grain meets changes which it is. Every grain that lands is counted among the light that spreads along the border, except for paint that drips from a tree.
- That's about light that has landed. Prisms and the funnel can keep the stream circling for 40 seconds, and the garden goes dark while it waits.
- Only tested: that a grain is dripping when it has come through a tree, and what the beds then do with the light. So it's only tested that the garden stays at noon while sunlight runs through a tree, and that paint poured over one tree lights the ground beneath it and not the far side, even with sunlight falling beside it.

**All of it together makes white.**
- Proved: the pots, the wall, the air and the garden add up to equal red, green and blue, and to as much as the sun gave.
- Only tested: that blue poured into a pot of the leftover gold comes out within 5% of white, and that a pot of up to 7,200 grains pours each hue within five grains of its share. Ten minutes' white paint keeps within a thousandth.

**Plants shine only with light that reaches them.** It reaches a plant by spreading along the border, or by glowing near it as it falls. That glow has a trace of white, from the stream's wet shine. Where it's coloured, a plant also takes less of the other colours from its bed, so a daisy blushes under the red.
- Proved of the beds: each bed, and the soil under it, is handed exactly the grains that land on it, and none is kept to give its light again in the next step. In any step in which no grain with red in it lands anywhere, the red that's soaking into each bed fades by at least a hundredth, and the bed's shine follows it down. A dark bed stays dark. The same goes for green and blue.
- Proved of the trees: a tree's blaze fades in the same way in any colour that no falling grain among its leaves has.
- Paint on the wall has neither landed nor is falling, so it keeps no bed or tree from fading.
- The proofs stop at those amounts of light, before anything is drawn, and take it that each starts the step between 0 and 1e30. They don't say how bright a bed or a tree gets while a colour is arriving, or how far along the border that spreads.
- So they don't cover the cornflowers going black when a pot takes the blues, since emerald still brings a trace of blue.
- Only tested: which bed or crown a place is in, that daylight and a tree's blaze are in proportion to the light that arrives, and the stain in the soil. That a plant's pigment, wax and flame show no colour that's missing from its light and from its own tree's blaze. On the screen, that the cornflowers go black without blue, that the grass and leaves do without any light, even in front of paint, and that a pour over one tree leaves the other side dark.

None of these rules rests on a check at run time. It isn't proved that the page never stops with an error, since some indexes and sums are still checked as it runs. The page's tests look in the picture for each kind of thing, on a software GPU, so its speed on a real one hasn't been measured.

## Painting the wall

- While you hold the brush or the sponge, a drag that misses the glass paints or washes, and doesn't stir. You hold one tool at most. Taking one up while the daydream or the pouring back is going ends that, and stands every pot up. At any other time a tipped pot goes on pouring, even if one of those tipped it. Starting either puts the tool down.
- The brush starts on the fullest pot each time it's taken up, and a tap on a pot then chooses it. With the sponge, a tap still tips a pot.
- A stroke takes 20 grains for each unit of its length, and 15 for each of its round ends, in the proportions in which the pot holds them. A tap leaves a dab of 60. Sky and soil take none. Grains are kept in spots half a unit wide, along the middle of the stroke, so more layers look a little wider.
- A stroke that's dragged past the window's edge goes on laying paint there. That paint is counted on the wall, though you can't see it. Undo and "Pour it all back" reach it.
- A stroke stops when its pot runs dry, and doesn't start again if the pot refills. The brush never changes pots by itself.
- Paint stays on the wall, grain for grain, until it's sponged off, poured back or undone. It's still borrowed, and lights no plant. Noon's caption names the wall while only the wall has any, and otherwise the pots.
- The sponge frees all the paint that it touches, which runs down as poured paint does. While 30,000 grains are in the air it comes away a drip at a time, and goes on dripping after the sponge has left.
- "Pour it all back" washes a line off the wall in a few seconds, and an hour of the whole stream in about 15 minutes. Beside very full pots, it can wash more slowly than a pot pours. If it's called off, the paint that it hasn't reached stays.

## Undoing a stroke

- Undo takes the last stroke or dab off the wall at once, and puts its paint in the pot that it came from. What other strokes laid stays, and no other pot changes. It goes back through the last 20 strokes, and there's no redo. A drag or tap that laid no paint isn't a stroke.
- It works with any tool or none, and leaves the glass, the tool, the marked pot, the seed and the daydream as they are. With nothing to undo, it's dimmed and does nothing.
- In the middle of a stroke, it ends that stroke and takes it back. The brush stays down and lays nothing, so D lifts it as usual. The page stops saying that an undone stroke ran dry.
- A finger or a pen undoes one stroke if it both goes down and lifts on the button, and otherwise none, whatever other fingers do. So a second finger can tap it in the middle of a stroke, and sliding off takes a press back.

Where the ticket was silent:
- Washing can't be undone. Undo only takes what's left of a stroke, and paint that the sponge or "Pour it all back" has freed goes on running off, even if it's still waiting to drip.
- A stroke that's been washed off altogether is passed over, so a press always takes some paint off the wall. It still counts as one of the last 20.
- In a drag that hasn't laid any paint yet, Undo takes back the stroke before, and the drag lays none. A sponge that's rubbing goes on.
- Paint that goes back to a tipped pot pours out with the rest, and "Pour it all back" carries on.
- Holding Ctrl+Z down takes back one stroke, since there's no redo.

## Turning the phone, or resizing the window

- Glass that the window's new shape would hide jumps to the nearest place that's wholly in view and clear of the sun's stream, and of the other glass if there's room. A piece counts as hidden if its centre is less than 4 units inside the window's top or sides, which is as near as a drag can leave it.
- It jumps back once the place where it was left is in view again, unless you, the daydream or "Pour it all back" have moved it since. Tipping or turning a piece doesn't move it.
- So glass that's left outside the sun's stream stays out of it. The stream is the light's usual way down, with or without the working prism and the funnel. Light that's been stirred or sent elsewhere may still reach the glass.
- Other glass stays where it is, except that the spare prisms have another home in a narrow window.
- All of this is only tested.

## Where the brief was silent

- Pots never overflow, and one that's being carried quickly or is tipped collects nothing. Pouring slows to a drip while 30,000 grains are in the air.
- A large hoard lasts, since a pot pours at most a third faster than the sun. A minute of the whole stream takes about 50 seconds to pour, and an hour's takes 45 minutes.
- A blaze uses up no paint. A pot beneath the tree may get every grain back.
- Paint that goes on from a tree into a prism or the funnel below it lands in the open, and so spreads.
- Light thins as it spreads, so it makes less daylight when it lands far out: about nine tenths as much under the outer trees of a wide window, and two thirds at the border's ends.
- Nothing else acts on light that's inside a resting pot. Light that's already sliding down the funnel passes behind one, except among a tree's leaves.
- "Pour it all back" goes on tipping any pot that has paint, until you handle the glass or start the daydream.
- A grain that has been in the air for 40 seconds slips through the prisms and the funnel unbent, so that they can't trap it. A pot catches it as it does any other.
- While nothing is borrowed and the garden is still short of a colour, the caption says that the light is taking the long way round. The picture shows only the light that has arrived, so the sky may be gold or dark.
- A drifting piece that's pressed, but not dragged, finishes its drift, though the press ends the daydream or the pouring back.
- A prism that's pulled ahead of a grain bends it again if the grain catches up.
- Leaves turn a grain aside only once in its fall, so a prism or the funnel still works inside a tree.
- The wall, the soil, the sky and the glass keep a faint light of their own, so that you can find your way at night.
- Stirring draws the sun's stream into one thread, which folds as a whole.
- A window that's less than 0.7 times as wide as it's high shows only as far as the inner trees' trunks. The sun is drawn a little way along its stream there, and the spare prisms wait in the sky. Rounding to whole pixels can give a window of just that shape either layout, and the pointer follows the one that's drawn.
- On a slow processor, the world slows down while much is falling, since a frame takes three steps at most.
- Nothing is saved over a reload.

## The code

It's all in site/src. spectrum.stet and ledger.stet count the light in whole numbers and tell paint from sunlight, mural.stet keeps what's on the wall and which strokes laid it, and settling.stet hands the rest to the pots and the garden. tools.stet works brush.stet and sponge.stet. world.stet moves everything, with glass/ and garden/, and needs no GPU. glass/refuge.stet finds a place for glass that the window hides. The claims about a whole step are on `World.step`, and channels.stet says what they mean by fading. draw/ has the shaders, starting at picture.stet. Its fresco.stet draws the wall's paint, at a cost that doesn't grow with the number of grains. visit.stet joins the world to a person's hand or to a routine, and app.stet is the page.

The page uses Stet's look, icons, dialog and shortcuts. It leaves out extra/gestures, which pans and zooms a whole picture while this one carries single pieces, and tooltips, since the buttons say what they do.
