# Reviews

## 2027-01-08, of 650621e

Two bugs, both narrow, and both in how a pointer is read. No grain was lost or made, and nothing panicked. Places in the world are in its units, and "collect the blue" and "the line" are as in TICKET.md.

### Bugs

**1. In a window that's just 0.7 times as wide as it's high, the pointer acts away from where it points.**
- Input: open the page at 700 by 1000 with a pixel ratio of 2, as on a Retina screen (`tab.resize(700, 1000, pixel_ratio: 2.0)`), and turn the daydream off. Drag the first pot from where it's drawn, at pixel (464, 279), to under the blue, at (437, 556). Wait 4 seconds.
- Right: the pot is carried there and fills, since README.md says that you can drag it anywhere. The same drag at 699 by 1000 borrows 963 grains. At 701 by 1000, from and to the same places in the picture, it borrows 961.
- Seen: there's no grab cursor over the pot, it stays where it is, and the page says "0 grains borrowed". With paint in a pot, a tap of the brush at pixel (100, 560) lays its dab with the brush's ring at about (3, 546), at the window's edge. One pixel more or less of width cures it, but nothing tells the visitor so.
- Worth trying with a fix: 840 by 1200 at a ratio of 2, 665 by 950 at 1.5, 630 by 900 at 1.25, and 1400 by 2000 at 1. I didn't drag in those.

**2. A second finger that slides off Undo still undoes a stroke, and there's no redo.**
- Input: by touch at 390 by 844, collect some blue and tap six dabs, so that the wall has 360 grains. Rest one finger in the sky, at pixel (200, 100). Put a second on Undo, slide it 220 pixels up, well clear of the buttons, and lift both.
- Right: the wall keeps its 360 grains. That isn't a tap, and sliding off a button is how a person takes a press back. One finger alone that slides off in the same way undoes nothing.
- Seen: the last dab is gone, and the wall has 300. If the first finger is drawing, its stroke is taken back instead.
- It also errs the other way. Press Undo with a second finger in the middle of a stroke, and lift the drawing finger first and then the second. Nothing is undone.

### For the owner to decide

These don't break README.md, and may be deliberate, but each could hurt a visitor.

1. **Should Undo pass over a stroke that's been sponged off?** Collect the blue, draw the line, tap a stray dab at (24, 34), sponge the dab away, and press Undo. The good line goes, from 530 grains to none, and can't be brought back.
2. **Should taking up the brush stand up every tipped pot?** It only does if the daydream or the pouring back is still going. Watch the daydream for 50 seconds and take up the brush, and the blue pot keeps 6,962 grains. Turn "Daydream" off first, and the marked pot pours all of its 7,058 away. It's the same for a pot that you tipped yourself, and if you move some glass after "Pour it all back". A tap with the brush can't stand the pot up.
3. **May glass alone bring night?** Put the prisms at (-32.9, 43), (-15, 39.5) and (-16.4, 38.6), at angles of -0.16, 0.32 and 2.22 radians, and the funnel at (-24, 41.1). From about 15 to 35 seconds later the page says "Night. The whole afternoon is somewhere else." with 0 grains borrowed, and then noon returns. While the glass stays there, 4,869 sponged grains take about 80 seconds to leave the wall, so the sponge seems not to work. It takes an unusual arrangement.

### What I tried

- In Chromium, on a software GPU: buttons and words in ten window sizes, and the canvas's size in twelve more. Strokes that cross a button or end on Undo, a double click and a right click on Undo, and Enter held on it. Two fingers, an interrupted touch, and turning the phone or opening the help in a stroke. Ctrl+Z in the help, after it, and after a lost GPU.
- Without a browser: 30 visits of 1,500 random gestures, keys and buttons, with resizes. Every hue added up after each one. Each of 2,117 undos took paint off the wall and changed one pot, and "Pour it all back" ended every visit at noon with nothing borrowed.
- 50 random placings of the prisms and the funnel in the light. None kept the garden from noon for more than half a minute with nothing borrowed.
- An hour's hoard, 2.6 million grains, in 20 strokes. Undo took it all back, and "Pour it all back" washed it off in six and a half minutes.
- Not tried: a real GPU, phone or Mac, or any other browser.
