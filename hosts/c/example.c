// The smallest caller: two programs' timers share one wake-up.
#include <inttypes.h>
#include <stdio.h>
#include <stdlib.h>
#include "coalescer.h"

// Fires what a plan says to, frees it, and returns when to wake up next.
static coalescer_IntOrNone follow(coalescer_PlanOrProblem answer) {
  if (answer.kind == coalescer_PlanOrProblem_failed) {
    coalescer_Str why = coalescer_explain(answer.failed);
    fprintf(stderr, "refused: %.*s\n", (int)why.size, why.data);
    exit(1);
  }

  for (size_t i = 0; i < answer.ok.fire.size; i++) {
    printf("fire a timer of program %" PRIu32 "\n", answer.ok.fire.data[i].program);
  }

  coalescer_IntOrNone wake_at = answer.ok.wake_at;
  coalescer_drop_Plan(&answer.ok);
  return wake_at;
}

int main(void) {
  coalescer_Phone phone;
  coalescer_Phone_new(&phone);

  coalescer_Timer mail = {.program = 1, .id = 1, .earliest = 100, .latest = 500};
  coalescer_Timer steps = {.program = 2, .id = 1, .earliest = 300, .latest = 400};
  follow(coalescer_Phone_set_timer(&phone, &mail));
  coalescer_IntOrNone wake_at = follow(coalescer_Phone_set_timer(&phone, &steps));

  while (wake_at.is_some) {
    printf("wake at %" PRId64 "\n", wake_at.value);
    wake_at = follow(coalescer_Phone_wake(&phone, wake_at.value));
  }

  coalescer_drop_Phone(&phone);
}
