# Borrowing Blue from the Afternoon

This is a small world to play in, about where colour comes from. Sunlight pours like syrup over a garden wall, a prism combs it into a dripping rainbow, and a funnel gathers what's left for the flowers. Whatever you catch in a pot goes missing below. Take the blue and the cornflowers go black, take the green too and noon becomes a red sunset, or take it all and the stars come out.

## Running it

You need Stet, and a browser with WebGPU.

    stet run     # serves the page at http://127.0.0.1:8080
    stet prove   # proves the claims
    stet test    # runs the tests, which take about a quarter of an hour and need Chromium

## A first visit

1. **Collect the blue.** Drag the right-hand pot from the top of the wall to the blue end of the rainbow, just above the funnel. After twelve idle seconds, it drifts there by itself.
2. **See the garden turn gold.** Within ten seconds, the page says "A golden afternoon. The cornflowers are going black."
3. **Paint a line.** Press **Brush**, and drag across the bare wall above the rainbow. The line glows blue.
4. **Pour it all back.** Press the button of that name. The line runs off the wall, and the pot empties. Within twenty seconds, or longer if the pot was very full, the page says "Noon. The garden has every colour." and "0 grains borrowed".

`stet test --only "first visit"` takes those steps in a browser. There's more to try:

- **Drag** the three pots, the three prisms and the funnel anywhere, or drag through the light to stir it.
- **Tap a pot** to tip it over a tree, through a prism or into another pot. **Tap a prism**, or scroll over it, to turn it.
- **The sponge** washes paint off the wall. **Undo**, or Ctrl+Z (Cmd+Z on a Mac), puts your last stroke back in its pot.
- **With a keyboard,** N chooses a piece, the arrows move it, and T tips or turns it. Shift with left or right turns a prism finely, and S stirs the light around the piece. B takes up the brush and W the sponge. The arrows then move the tool, and D presses it to the wall or lifts it. N goes through the glass and back to the tool, and T chooses a pot for the brush.
- **Or just watch.** Until you pick something up, the glassware daydreams through a day of its own. The butterflies follow their colours wherever you take them.

## What's proved and what's only tested

The light is made of coloured grains, and the proofs count the same grains that are drawn. It's proved that none is lost or changes its colour, that the garden lacks just what's borrowed or still falling, and that a prism turns violet further than red. It's also proved that Undo puts just one stroke's paint back in its pot, and that the garden's light fades in any colour that stops arriving.

Three things are only tested, under every rule: the paths that grains take, the picture, and how the page reads the pointer, the keys and the buttons. The tests look in the picture for each kind of thing, on a software GPU, so its speed on a real one hasn't been measured.

No rule rests on a check at run time. It isn't proved that the page never stops with an error, since some indexes and sums are still checked as it runs.

## The rules

A rule is proved only where it says so, and the rest rely on the tests. A ray of sunlight is one grain of each of twelve hues. A grain is sunlight until a pot collects it, and paint from then on. The world takes 60 steps a second, and a pot is 12 units wide. The wall keeps its paint in spots half a unit wide, and the flower border keeps its light in a row of beds.

### Grains

- **Proved: each grain keeps its colour for life.** Moving a grain can't change its hue, and no grain is lost, or made by anything but the sun. A grain that's caught, lands, is poured, painted, washed off or taken back is counted under its own hue. That it's drawn in that colour is only tested.
- **Proved:** the sun gives only sunlight, a pot pours only paint, and washed paint leaves the wall as paint. Nothing that a falling grain meets changes which it is.
- **Proved: for each hue, the garden lacks exactly what's in the pots, on the wall and still falling.**
- **Proved: all of it together makes white.** Those and the garden add up to equal red, green and blue, and to as much as the sun gave. It's only tested that blue poured into a pot of the leftover gold comes out within 5% of white.
- **Proved:** with no tool in hand, nothing that you do but Undo moves a grain by itself.
- **Proved:** while 30,000 grains are in the air, each pot and the wall drip a grain a step at most. It's only tested that washed paint goes on dripping after the sponge has left.
- Falling grains come down in the end. Prisms and the funnel can keep the stream circling, and the garden goes dark while it waits. But a grain that has been in the air for 40 seconds slips through them unbent, and a pot catches it as it does any other.
- Stirring draws the sun's stream into one thread, which folds as a whole.

### Prisms

- **Proved: violet always bends more than red,** at each meeting with a prism, wherever and however each meets the glass. For grains that arrive together, the turns are all to one side, grow from each hue to the next, and are less than a right angle. The proof stops at the angle that's picked.
- **Proved:** a prism turns a grain as it enters, and not again until the grain has got clear and come back. That later meeting, or one with another prism, may bend the grain back. A prism that's pulled ahead of a grain meets it again if the grain catches up.
- It's only tested where a prism's faces are, and that it acts on every grain that reaches it, unless that's in a pot or is late enough to slip through.
- A ray's grains stay together until they meet a prism. Their paths then fan out in order, under gravity and while the prism is carried and turned.
- Leaves turn a grain aside only once in its fall, so a prism or the funnel still works inside a tree.

### Pots

- **Proved:** a falling grain only goes into an upright pot that it's inside, and an upright pot loses nothing as time passes.
- A resting, upright pot keeps the light that falls into it, whatever overlaps it, and nothing else acts on that light. Light that's already sliding down the funnel passes behind a pot, except among a tree's leaves.
- Pots never overflow, and one that's being carried quickly or is tipped collects nothing.
- **Proved:** pouring a pot that's on its side always lets some of its paint go, and takes none from the others. It's only tested when a pot tips, and that it then goes on pouring.
- A pot of up to 7,200 grains pours each hue within five grains of its share, and ten minutes' white paint keeps within a thousandth.
- A large hoard lasts, since a pot pours at most a third faster than the sun. A minute of the whole stream takes about 50 seconds to pour, and an hour's takes 45 minutes.

### The garden

**Plants shine only with light that reaches them.** It reaches a plant by spreading along the border, or by glowing near it as it falls. That glow has a trace of white, from the stream's wet shine. Where it's coloured, a plant also takes less of the other colours from its bed, so a daisy blushes under the red.

- **Proved of the beds:** each bed, and the soil under it, is handed exactly the grains that land on it, and none is kept to give its light again in the next step. In any step in which no grain with red in it lands anywhere, the red that's soaking into each bed fades by at least a hundredth, and the bed's shine follows it down. A dark bed stays dark. The same goes for green and blue.
- **Proved of the trees:** a tree's blaze fades in the same way in any colour that no falling grain among its leaves has.
- Paint on the wall lights no plant, and keeps no bed or tree from fading.
- Those proofs stop at amounts of light, before anything is drawn, and take it that each starts the step between 0 and 1e30. They don't say how bright a bed or a tree gets while a colour is arriving, or how far along the border that spreads. So they don't cover the cornflowers going black when a pot takes the blues, since emerald still brings a trace of blue.
- It's only tested which bed or crown a place is in, that daylight and a tree's blaze are in proportion to the light that arrives, and how the soil is stained.
- A plant's pigment, wax and flame show no colour that's missing from its light and from its own tree's blaze. On the screen, the cornflowers go black without blue, and so do the grass and the leaves without any light, even in front of paint.
- The wall, the soil, the sky and the glass keep a faint light of their own, so that you can find your way at night.

**Only the pots take light from the garden.** A tree blazes with sunlight or with paint, and uses up neither, so a pot beneath it may get every grain back.

- **Proved:** every grain that lands is counted among the light that spreads along the border, except for paint that drips from a tree. It's only tested that a grain is dripping when it has come through a tree, and what the beds then do with the light.
- Sunlight that drips from a tree lights the border, the other trees and the sky as it would from that place in the open, so the garden stays at noon.
- Paint that's poured over one tree lights the ground beneath it, and leaves the far side dark, even with sunlight falling beside it. Paint that lands in the open spreads, and so does paint that goes on from a tree into a prism or the funnel below.
- Light thins as it spreads, so it makes less daylight when it lands far out: about nine tenths as much under the outer trees of a wide window, and two thirds at the border's ends.

### The caption

- **Proved:** the count of borrowed grains is 0 just when the pots are empty and the wall is bare. Only then can the caption say that the garden has every colour, and it then says either that or "The light is taking the long way round."
- The rest is only tested. The second of those is picked while the garden is still short of a colour. The picture shows only the light that has arrived, so the sky may then be gold or dark.
- While anything is borrowed, noon's caption names the wall while only the wall has any paint, and otherwise the pots.

### The brush and the sponge

- You hold one tool at most. While you do, a drag that misses the glass paints or washes, and doesn't stir.
- The brush starts on the fullest pot each time that it's taken up, and a tap on a pot then chooses it. With the sponge, a tap still tips a pot. The brush never changes pots by itself, and it's **proved** that time can't change its pot.
- **Proved:** each grain that the brush lays goes from the chosen pot to one spot. The brush touches no other pot, and moves no paint that's already on the wall. It's only tested which pot is chosen, where the wall's edges are, which spots a stroke reaches, and how many grains of each hue it takes.
- A stroke takes 20 grains for each unit of its length, and 15 for each of its round ends, in the proportions in which the pot holds them. A tap leaves a dab of 60. Sky and soil take none. The grains lie along the middle of the stroke, so more layers look a little wider.
- A stroke that's dragged past the window's edge goes on laying paint there. That unseen paint is counted on the wall, and Undo and "Pour it all back" reach it.
- A stroke stops when its pot runs dry, and doesn't start again if the pot refills.
- **Proved: paint stays on the wall, grain for grain, until it's sponged off, poured back or undone.** Neither time nor the window's shape moves any, and no button but Undo does by itself. It's only tested that the page draws it in its place and its colour.
- The sponge frees all the paint that it touches, which runs down from where it was, as poured paint does. **It's proved** that the sponge takes nothing from a pot.

### Undo

- **Proved: Undo takes off exactly what's left of the last stroke, at once, and puts it in the pot that it came from.** Each grain that's laid is recorded in the newest stroke, with its spot, its hue and its pot.
- **Proved:** the rest of the wall, the earlier strokes' records, the other pots, the air and the garden are left as they were. So are the glass, the seed, the daydream or the pouring back, and which tool and pot are chosen. With nothing to undo, nothing changes. It's only tested that the button is then dimmed.
- **Proved:** it keeps the last 20 strokes, and a new one only pushes out the oldest. A new seed drops nothing from the records, and nor does time, unless the world is pouring it all back.
- **Proved:** paint that's washed is dropped from its stroke's record, so Undo can't take another stroke's in its place, and passes over a stroke that's all gone. That still counts as one of the 20.
- Washing can't be undone, and freed paint goes on running off, even if it's still waiting to drip.
- It's only tested where one stroke ends and the next begins. A dab counts, and a drag or tap that laid no paint doesn't.
- Undo works with any tool or none. In the middle of a stroke, it ends that stroke and takes it back. The brush stays down and lays no more, so D lifts it as usual. In a drag that hasn't laid any paint yet, Undo takes back the stroke before, and the drag lays none. A sponge that's rubbing goes on.
- The page stops saying that an undone stroke ran dry. Paint that goes back to a tipped pot pours out with the rest.
- There's no redo, so holding Ctrl+Z down takes back just one stroke.
- A finger or a pen undoes one stroke if it both goes down and lifts on the button, and otherwise none, whatever other fingers do. So a second finger can tap it in the middle of a stroke, and sliding off takes a press back.

### The daydream, and pouring it all back

- "Pour it all back" leaves the pots empty and the wall bare. It goes on tipping any pot that has paint, until it's called off. The paint that it hasn't reached then stays.
- It washes a line off the wall in a few seconds, and an hour of the whole stream in about 15 minutes. Beside very full pots, it can wash more slowly than a pot pours.
- Handling the glass ends the daydream or the pouring back, and starting the daydream ends the pouring back too. A drifting piece that's pressed, but not dragged, still finishes its drift.
- Taking up a tool while either is going ends it, and stands every pot up. At any other time a tipped pot goes on pouring, even if one of those tipped it. Starting either puts the tool down.

### The window and the browser

- A window that's less than 0.7 times as wide as it's high shows only as far as the inner trees' trunks. The sun is drawn a little way along its stream there, and the spare prisms have their home in the sky. Rounding to whole pixels can give a window of just that shape either layout, and the pointer follows the one that's drawn.
- Glass that a resize or a turn of the phone would hide jumps to the nearest place that's wholly in view and clear of the sun's stream, and of the other glass if there's room. A piece counts as hidden if its centre is less than 4 units inside the window's top or sides, which is as near as a drag can leave it. Other glass stays where it is, unless it's a spare prism at its home.
- It jumps back once the place where it was left is in view again, unless you, the daydream or "Pour it all back" have moved it since. Tipping or turning a piece doesn't move it.
- So glass that's left outside the sun's stream stays out of it. The stream is the light's usual way down, with or without the working prism and the funnel. Light that's been stirred or sent elsewhere may still reach the glass.
- The paint, its picture and Undo all outlast a new seed, a resize or a lost GPU, even in a hidden tab. Nothing is saved over a reload.
- On a slow processor, the world slows down while much is falling, since a frame takes three steps at most.

## The code

It's all in site/src.

- **Counting the light.** spectrum.stet and ledger.stet count it in whole numbers, and tell paint from sunlight. mural.stet keeps what's on the wall and which strokes laid it, and settling.stet hands the rest to the pots and the garden.
- **The world.** world.stet moves everything, with glass/ and garden/, and needs no GPU. The claims about a whole step are on `World.step`, and channels.stet says what they mean by fading. tools.stet works brush.stet and sponge.stet, and flow.stet limits how fast paint is poured or washed.
- **A visit.** hand.stet and keyboard.stet turn the pointer and the keys into the deeds of deed.stet. visit.stet carries those out, or lets routine.stet move the glass. in_view.stet keeps things inside the window. daylight.stet says which colours the garden has, and hour.stet picks the caption.
- **The page.** app.stet is the page, and input.stet and undo_button.stet read its events. draw/ has the shaders, starting at picture.stet. Its fresco.stet draws the wall's paint, at a cost that doesn't grow with the number of grains.
- **The tests.** A module's tests are beside it, and helpers.tests has what they share. app.tests takes the first visit. The page's other tests are in page/, with a file for each subject and their helpers in viewer.tests.

The page uses Stet's look, icons, dialog and shortcuts. It leaves out extra/gestures, which pans and zooms a whole picture while this one carries single pieces, and tooltips, since the buttons say what they do.
