# Wake-Up Coalescer
A library for C that combines programs' flexible timers into few wake-ups. SPEC.md has the brief.

    stet build --lib c coalescer.stet -o dist/c
