# Notes

## Open questions
- Should quiet sound be left out of a dose? Some regulators ignore levels under 80 dB. The brief
  names only a limit and an exchange rate, so every level counts, which can only raise a dose.
- Should the hygienist be able to strike out a reading, such as one taken with a calibrator on the
  microphone? The brief doesn't say so, and a saved reading stays for good.
- Can an area have several meters? If they stood in for each other, a quiet one could hide that a
  loud one had failed. So an area is what one meter hears, and a large hall is several areas.

## Rules that must always hold
1. A job is never called within the limit if a minute of its shift went unmeasured, or if a meter
   was overloaded while the job was there.
2. Every minute of a shift is counted once, as measured or as unmeasured.
3. A dose is the sum of what each second adds under my limit and exchange rate. Decibels are never
   averaged, and a dose over 100% is always called over the limit.
4. The areas' doses add up to the job's, and the area that's named first contributes most.
5. A reading that arrives twice or out of order counts once, and never hides a louder one or an
   overload.
6. What the server has confirmed is never lost, and trying out a rota changes nothing.
7. Only a hygienist can see or change rotas and the limit, and only an area's meter can speak for it.
