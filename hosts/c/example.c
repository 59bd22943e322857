// The smallest caller: two programs' timers share one wake-up.
#include <inttypes.h>
#include <stdio.h>
#include <stdlib.h>
#include "coalescer.h"

static void give_up(coalescer_Problem problem) {
  coalescer_Str why = coalescer_explain(problem);
  fprintf(stderr, "refused: %.*s\n", (int)why.size, why.data);
  exit(1);
}

// Fires what a plan says to, frees it, and returns when to wake up next.
static coalescer_IntOrNone follow(coalescer_PlanOrProblem answer) {
  if (answer.kind == coalescer_PlanOrProblem_failed) give_up(answer.failed);

  for (size_t i = 0; i < answer.ok.fire.size; i++) {
    printf("fire a timer of program %" PRIu32 "\n", answer.ok.fire.data[i].program);
  }

  coalescer_IntOrNone wake_at = answer.ok.wake_at;
  coalescer_drop_Plan(&answer.ok);
  return wake_at;
}

int main(void) {
  coalescer_Depth depths[] = {
    {.power = 5, .wake_energy = 10, .min_sleep = 0},
    {.power = 1, .wake_energy = 140, .min_sleep = 200},
  };
  coalescer_Device device = {
    .depths = {.data = depths, .size = 2},
    .radio = {.start_energy = 600, .power = 10, .tail = 100},
  };
  coalescer_Ration ration = {.wake_ups = 4, .span = 1000};
  coalescer_PhoneOrProblem made = coalescer_Phone_new(&device, &ration);
  if (made.kind == coalescer_PhoneOrProblem_failed) give_up(made.failed);
  coalescer_Phone phone = made.ok;

  coalescer_Timer mail = {.program = 1, .id = 1, .earliest = 100, .latest = 500};
  coalescer_Timer steps = {.program = 2, .id = 1, .earliest = 300, .latest = 400};
  follow(coalescer_Phone_set_timer(&phone, &mail));
  coalescer_IntOrNone wake_at = follow(coalescer_Phone_set_timer(&phone, &steps));

  while (wake_at.is_some) {
    printf("wake at %" PRId64 "\n", wake_at.value);
    wake_at = follow(coalescer_Phone_wake(&phone, wake_at.value));
  }

  coalescer_ReportOrProblem report = coalescer_Phone_report(&phone, 1000);
  if (report.kind == coalescer_ReportOrProblem_failed) give_up(report.failed);
  for (size_t i = 0; i < report.ok.charges.size; i++) {
    coalescer_Charge charge = report.ok.charges.data[i];
    printf("program %" PRIu32 " pays %" PRId64 " of %" PRId64 "\n", charge.program, charge.energy,
           report.ok.total);
  }

  coalescer_drop_Report(&report.ok);
  coalescer_drop_Phone(&phone);
}
