# Reviews

## 2027-01-08, after the icicles (220a8dc)

I found no bug. There are two questions for the owner.

### What I tried

- **Left alone:** 20 years for each of 24 seeds, and three years at each of 15 notches from 30 to
  9,999. In the 24 seeds, everyone had a go each year, and no year took over 5 min 15 s.
- **Every challenger who can scheme,** plain and with each scheme, with good and bad luck, with and
  without icicles, at eight notches from 1 to 300. None of the 9,520 goes had a surprising verdict.
- **Tapping:** 60 runs of three years, from a few taps to 15 a second, half of them with the sun sent
  just before dusk. No day got stuck, whoever cleared fitted, and every touch dropped the bar. The
  most ribbons was 92. I also hurried the snowman at six points, and kept visitors on all year.
- **Faces:** whether a bulb covers one, and whom a tap on it sends, over 40 years.
- **The page in Chromium:** nine years of hurrying in real time, with no error and no growth in the
  heap. Swiping, tapping and turning a phone-sized screen. Odd, huge and repeated seeds.
- **The claims:** `stet prove` still passed on a copy in which icicles never grew, the birds never
  finished lifting the bar, plain goes never came near it, the rosettes were on the wrong ribbons,
  only one ribbon was on the posts, rain was painted as snow, and the canvas was never repainted.
  README.md now says that these aren't proved.

### For the owner to decide

1. **May a bulb cover the sun's face?** The ticket says that no bulb should cover a face, and
   README.md has that tested only for those on the ground. Open `?seed=2`, leave it alone, and pause
   at 2 min 18.6 s, in November. The scarecrow's bulb hides the sun's face and seems to be the sun's,
   and a tap there sends the scarecrow. It passes in about a second, while the dog is having a go.
   The fir tree's bulb does the same (`?seed=6`, 3 min 2 s). With everyone in their own place, the
   postman's covers the lower half of the setting sun's face (`?seed=2`, 7 min 54.5 s).
2. **Should touching only an icicle knock the bar off?** README.md says so, but neither SPEC.md nor
   the ticket does. Open `?seed=3` and leave it alone for 2 min 37 s. The sun is 7 cm clear of the
   bar, and 2 cm short of the painted icicle, whose box is what counts. The bar falls, and the page
   says "Sun knocked it off". He'd have cleared a bare bar. This happens in year 1 for 9 of the
   seeds from 1 to 60. I found nobody else whose verdict the icicles change, down to notch 300.

## 2027-01-08, a second look (1cf1359)

I found one bug. The two questions above are still open.

### Bug: the picture stays blank after the browser's graphics restart

- **Input:** Open `?seed=1` in a Chromium that draws its canvases on the GPU. After a few seconds,
  restart its GPU process with the DevTools command `Browser.crashGpuProcess`. The canvas gets
  `contextlost` and then `contextrestored`. With no GPU, start Chromium with `--headless --enable-gpu
  --use-gl=angle --use-angle=swiftshader --enable-unsafe-swiftshader --ignore-gpu-blocklist
  --enable-gpu-rasterization`. I forced the restart, and a visitor would meet it when a graphics
  driver resets, or a phone reclaims the browser's GPU process.
- **The right answer:** The green is painted again, and the year carries on. The picture is the whole
  program, and it's meant to be left running for hours. A plain canvas that I animated in the same
  tab came back by itself.
- **What it did:** The bar, the cast and the village vanish, and don't come back. At 1280 by 800
  there's a white cloud on bare paper, and three months later a flat blue sky behind it. At 1440 by
  900 with double density, and on a phone-sized screen, it's by then a block of pale blue over one of
  navy, at two thirds of the size. The captions and the ribbon count carry on, and no error is shown
  or logged. It happened in all four runs that I left at one size. A big change of window size brings
  the picture back, as does turning a 390-pixel phone. Reloading loses the village.

### What else I tried

- **The page in headless Chromium:** 11 screens from 320 by 568 to 1920 by 950, and none overflowed
  sideways. Dark mode, forced colors, the accessibility tree, and leaving and coming back. The
  keyboard, including a focused button that's disabled at dusk or whose visitor leaves.
- **Pacing:** five months of one seed had the same goes at the usual pace, hurried, and with Pause
  and Hurry pressed over and over. I also looked at nine pictures from years 2 to 8.
- **The glass:** 2,290 goes with random taps, at eight notches from 1 to 12. It showed all 717 who
  cleared at under 30 cm, hid none of them, and didn't flicker.
- **Whether someone that flat is hidden:** 1,712 goes at five notches from 1 to 15, of which 68 were
  with the tonic. Only the near post hid most of anyone, for about a tenth of a second.
