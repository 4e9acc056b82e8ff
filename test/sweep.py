"""Aims at every pixel, in windows of many sizes. A page test would take too long over so many."""

PHONES = [(320, 568), (340, 600), (360, 640), (390, 844), (430, 932), (768, 1024), (667, 375), (844, 390)]
WINDOWS = [(320, 568), (833, 568), (1280, 800)]

# The page's height counts too. If that changed, a scroll bar could come or go, and a page that's
# scrolled to its end would slide.
SWEEP = """(async () => {
    const [sheet, turn] = ['.sheet', '.turn'].map(part => document.querySelector(part))
    const [layouts, sayings, cut] = [new Set(), new Set(), new Set()]
    for (let pixel = -1; pixel < 28 * 28; pixel++) {
        const box = sheet.getBoundingClientRect()
        if (pixel >= 0) sheet.dispatchEvent(new PointerEvent('pointermove', {
            bubbles: true,
            clientX: box.x + (pixel % 28 + 0.5) * box.width / 28,
            clientY: box.y + (Math.floor(pixel / 28) + 0.5) * box.height / 28,
        }))
        await scheduler.yield()
        const { x, y, width, height } = sheet.getBoundingClientRect()
        layouts.add(`${width} by ${height} at ${x}, ${y} in ${document.documentElement.scrollHeight}`)
        sayings.add(turn.textContent)
        if (turn.scrollHeight > turn.clientHeight) cut.add(turn.textContent)
    }
    return [[...layouts], sayings.size, [...cut]]
})()"""


def sweep_each_size(tab):
    for width, height, is_phone in [(*size, True) for size in PHONES] + [(*size, False) for size in WINDOWS]:
        tab.call("Emulation.setTouchEmulationEnabled", enabled=is_phone)
        tab.call("Emulation.setDeviceMetricsOverride", width=width, height=height, deviceScaleFactor=1, mobile=is_phone)
        tab.reload()
        layouts, sayings, cut = tab.read(SWEEP)
        assert sayings > 500, "the page didn't follow the aim"
        assert len(layouts) == 1, f"at {width} by {height}, the sheet is {' or '.join(layouts)}"
        assert not cut, f"at {width} by {height}, there's no room for {cut[0]!r}"
