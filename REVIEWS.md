# Reviews

Each review describes the commit that it names. All that the two below found has since been fixed, or kept by the owner's choice, and README.md gives today's rules.

## 2027-01-08, of 650621e

Two bugs, both narrow, and both in how a pointer is read. No grain was lost or made, and nothing panicked. Places in the world are in its units, and "collect the blue" and "the line" are as in TICKET.md.

### Bugs

**1. In a window that's just 0.7 times as wide as it's high, the pointer acts away from where it points.**
- Input: open the page at 700 by 1000 with a pixel ratio of 2, as on a Retina screen (`tab.resize(700, 1000, pixel_ratio: 2.0)`), and turn the daydream off. Drag the first pot from where it's drawn, at pixel (464, 279), to under the blue, at (437, 556). Wait 4 seconds.
- Right: the pot is carried there and fills, since README.md says that you can drag it anywhere. The same drag at 699 by 1000 borrows 963 grains. At 701 by 1000, from and to the same places in the picture, it borrows 961.
- Seen: there's no grab cursor over the pot, it stays where it is, and the page says "0 grains borrowed". With paint in a pot, a tap of the brush at pixel (100, 560) lays its dab with the brush's ring at about (3, 546), at the window's edge. One pixel more or less of width cures it, but nothing tells the visitor so.
- Worth trying with a fix: 840 by 1200 at a ratio of 2, 665 by 950 at 1.5, 630 by 900 at 1.25, and 1400 by 2000 at 1. I didn't drag in those.

**2. A second finger that slides off Undo still undoes a stroke, and there's no redo.**
- Input: by touch at 390 by 844, collect some blue and tap six dabs, so that the wall has 360 grains. Rest one finger in the sky, at pixel (200, 100). Put a second on Undo, slide it 220 pixels up, well clear of the buttons, and lift both.
- Right: the wall keeps its 360 grains. That isn't a tap, and sliding off a button is how a person takes a press back. One finger alone that slides off in the same way undoes nothing.
- Seen: the last dab is gone, and the wall has 300. If the first finger is drawing, its stroke is taken back instead.
- It also errs the other way. Press Undo with a second finger in the middle of a stroke, and lift the drawing finger first and then the second. Nothing is undone.

### For the owner to decide

These don't break README.md, and may be deliberate, but each could hurt a visitor.

1. **Should Undo pass over a stroke that's been sponged off?** Collect the blue, draw the line, tap a stray dab at (24, 34), sponge the dab away, and press Undo. The good line goes, from 530 grains to none, and can't be brought back.
2. **Should taking up the brush stand up every tipped pot?** It only does if the daydream or the pouring back is still going. Watch the daydream for 50 seconds and take up the brush, and the blue pot keeps 6,962 grains. Turn "Daydream" off first, and the marked pot pours all of its 7,058 away. It's the same for a pot that you tipped yourself, and if you move some glass after "Pour it all back". A tap with the brush can't stand the pot up.
3. **May glass alone bring night?** Put the prisms at (-32.9, 43), (-15, 39.5) and (-16.4, 38.6), at angles of -0.16, 0.32 and 2.22 radians, and the funnel at (-24, 41.1). From about 15 to 35 seconds later the page says "Night. The whole afternoon is somewhere else." with 0 grains borrowed, and then noon returns. While the glass stays there, 4,869 sponged grains take about 80 seconds to leave the wall, so the sponge seems not to work. It takes an unusual arrangement.

### What I tried

- In Chromium, on a software GPU: buttons and words in ten window sizes, and the canvas's size in twelve more. Strokes that cross a button or end on Undo, a double click and a right click on Undo, and Enter held on it. Two fingers, an interrupted touch, and turning the phone or opening the help in a stroke. Ctrl+Z in the help, after it, and after a lost GPU.
- Without a browser: 30 visits of 1,500 random gestures, keys and buttons, with resizes. Every hue added up after each one. Each of 2,117 undos took paint off the wall and changed one pot, and "Pour it all back" ended every visit at noon with nothing borrowed.
- 50 random placings of the prisms and the funnel in the light. None kept the garden from noon for more than half a minute with nothing borrowed.
- An hour's hoard, 2.6 million grains, in 20 strokes. Undo took it all back, and "Pour it all back" washed it off in six and a half minutes.
- Not tried: a real GPU, phone or Mac, or any other browser.

## 2027-01-08, again, of f3ef69f

Two more bugs, where the program doesn't do what README.md says. Both are narrow, and neither loses a grain. The code hasn't changed since the review above, so its bugs still stand.

### Bugs

**1. Light that the glass has kept up for 40 seconds falls straight through an upright pot.**
- Input: turn the daydream off, and arrange the glass as in question 3 above. With a mouse, scroll the working prism by -180 pixels, the right spare by 160 and the left spare by 1,110. Drag the funnel to (-24, 41.1), and those prisms to (-32.9, 43), (-15, 39.5) and (-16.4, 38.6). After a minute, the whole stream is falling to the ground at about x = -28. Stand a pot in it at (-28, 72), well below the funnel, and wait 20 seconds.
- Right: the pot gets most of those 20 seconds' 14,400 grains. README.md says of such a grain that "A pot can still catch it", and that "a pot keeps the light that falls into it".
- Seen: the stream goes in at the pot's mouth and out through its bottom. The page says "365 grains borrowed", and it stays noon.
- Worth trying with a fix: one spare prism in the funnel, with the rest at home. In 24 of 378 such placings, a tenth or more of the grains came down that late. At (-2, 66), tapped five times, about half did.

**2. Beside three full pots, "Pour it all back" washes the wall more slowly than a pot pours.** It only costs some waiting.
- Input: hold the pots at (16.5, 55), (3.8, 55) and (-9.5, 55) for 20 minutes. Scribble 7,000 units between (0, 19) and (25, 27), which lays 140,030 grains, and press "Pour it all back". I ran this one without a browser.
- Right: README.md says that it "washes the wall at least as fast as a pot pours".
- Seen: from 40 to 160 seconds later, the wall loses about 520 grains a second, and the green pot about 920. That pot has poured 140,030 in under 170 seconds, and the wall takes over 180. The wall kept up when it had 50,030 grains or fewer, since it starts quickly.

### For the owner to decide

1. **Should turning a phone be able to spoil a pot's paint?** Glass that would be out of view is moved in, even into the sun's stream, and turning the phone back doesn't return it. At 844 by 390, collect the blue and park it in the empty sky at (-80, 12). Turn to 390 by 844. The pot is now on the sun, and in 20 seconds its 4,868 blue grains have become 19,556 nearly white ones, and it's night. The other way round, a pot that's parked at (-50, -30) takes in about 125 grains of white a second.
2. **Is the page fast enough while much is falling?** Hold the three pots under the rainbow for a minute, and press "Pour it all back". With drawing switched off, a twentieth of a second in the world took up to 150 ms to work out in Chromium, which is 7 frames a second at a third of the speed. The daydream's own pouring took 90 ms, and the opening scene 30. That was on a server's processor, so try it on a phone.
3. **Should the brush paint outside the window?** At 624 by 416, drag the brush from (68, 46) out past the right edge to (110, 46), and then sponge all of that line that shows. 556 grains stay where they can't be seen, and the page goes on counting them on the wall.
4. **Should the daydream take the blue away with nothing borrowed?** Question 3 above needs no unusual glass. Leave the page alone, and from 140 to 145 seconds it says "A golden afternoon. The cornflowers are going black." over "0 grains borrowed". It does so in every round, while its second prism sends the blues the long way.
5. **Should a drifting piece stop when it's caught?** Press the first pot as it sets off, 12 seconds into the daydream, and hold still. The daydream ends, but the pot slides out of the hand and goes all the way to the blue.

### What I tried

- In Chromium, on a software GPU: Enter, Space and Ctrl+Z held down for Undo, which each took one stroke. Caps Lock, a Russian layout's Ctrl+Z, Ctrl+Shift+Z and other chords. Keys in the help, after a GPU was lost behind it, and after Undo dimmed under the focus. Windows from 1 by 1 to 2000 by 40, and 60 new seeds in a row. A stroke of 48,036 grains across the whole wall, undone, painted again and poured back.
- Without a browser: 1,500 seeds, which all grew, with a tree under each of the daydream's pours. Four rounds of the daydream in each of three window shapes, which all gave everything back.
- Not tried: a real GPU, phone or Mac, or any other browser.
