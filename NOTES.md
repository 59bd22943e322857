# Notes

## Open questions about the spec
The spec is a brief, so each of these was decided here. The owner may want another answer.

- **How is a program rationed, if an accepted deadline has to be kept?** By refusing a timer when
  it's set, and never by delaying one that was accepted.
- **Who pays for energy that no program asked for?** The charges have to add up to the total, so
  the phone itself is program 0, and pays for sleep and for wake-ups that serve nobody.
- **Does energy from the charger count?** No. Only what the battery gives is counted and charged.

## Rules that must always hold
1. No timer fires before its window opens.
2. No sleep is planned past an accepted timer's deadline.
3. An accepted timer is never lost or fired twice. It waits until it's fired or canceled.
4. A repeating timer keeps its original rhythm, however its firings are shifted.
5. The programs' charges add up exactly to the total energy spent.
6. On battery, no program's timers wake the phone more often than its ration allows.
7. A call that's refused changes nothing.
