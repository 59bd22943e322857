// Replays a workload from standard input, and prints what happens and what each program pays.
// hosts/c/morning.txt shows the format. With -q, it prints only the summary.
#include <ctype.h>
#include <errno.h>
#include <inttypes.h>
#include <stdio.h>
#include <stdlib.h>
#include <string.h>
#include "coalescer.h"

typedef struct {
  coalescer_Phone phone;
  bool is_quiet, is_charging;
  int64_t woke_at;
  coalescer_IntOrNone wake_at;
  int64_t battery_wake_ups, charger_wake_ups, firings, refusals;
} Replay;

// ---- Reading the workload ----

static const char blanks[] = " \t\r\n";
static long line_number;

static _Noreturn void give_up(const char *why) {
  fprintf(stderr, "replay: line %ld: %s\n", line_number, why);
  exit(1);
}

static _Noreturn void give_up_on(coalescer_Problem problem) {
  coalescer_Str why = coalescer_explain(problem);
  fprintf(stderr, "replay: line %ld: %.*s\n", line_number, (int)why.size, why.data);
  exit(1);
}

// Returns the first word of the next line that has one, or NULL at the end of the input.
static const char *next_line(void) {
  static char *line;
  static size_t capacity;
  if (line && strtok(NULL, blanks)) give_up("too many words");
  ssize_t size;
  while ((size = getline(&line, &capacity, stdin)) >= 0) {
    line_number++;
    if (memchr(line, '\0', size)) give_up("the line has a zero byte");
    line[strcspn(line, "#")] = '\0';
    const char *word = strtok(line, blanks);
    if (word) return word;
  }

  if (ferror(stdin)) give_up(strerror(errno));
  return NULL;
}

static bool is(const char *word, const char *wanted) { return word && strcmp(word, wanted) == 0; }

static uint64_t to_number(const char *word, uint64_t most) {
  if (!word || !isdigit((unsigned char)word[0])) give_up("expected a number");
  char *rest;
  errno = 0;
  uint64_t number = strtoull(word, &rest, 10);
  if (*rest) give_up("expected a number");
  if (errno || number > most) give_up("a number is too large");
  return number;
}

static uint32_t next_u32(void) { return to_number(strtok(NULL, blanks), UINT32_MAX); }
static uint64_t next_u64(void) { return to_number(strtok(NULL, blanks), UINT64_MAX); }
static int64_t next_time(void) { return to_number(strtok(NULL, blanks), INT64_MAX); }

static bool next_uses_radio(void) {
  const char *word = strtok(NULL, blanks);
  if (!is(word, "local") && !is(word, "network")) give_up("expected local or network");
  return is(word, "network");
}

static coalescer_Timer next_timer(void) {
  coalescer_Timer timer;
  timer.program = next_u32();
  timer.id = next_u64();
  timer.earliest = next_time();
  timer.latest = next_time();
  timer.period = next_time();
  timer.uses_radio = next_uses_radio();
  return timer;
}

static coalescer_Phone read_phone(void) {
  coalescer_Device device = {0};
  coalescer_DepthList *depths = &device.depths;
  const char *word;
  while (is(word = next_line(), "depth")) {
    depths->data = realloc(depths->data, (depths->size + 1) * sizeof *depths->data);
    if (!depths->data) give_up("out of memory");
    coalescer_Depth *depth = &depths->data[depths->size++];
    depth->power = next_u32();
    depth->wake_energy = next_u32();
    depth->min_sleep = next_u64();
  }

  if (!is(word, "radio")) give_up("expected depth or radio");
  device.radio.start_energy = next_u32();
  device.radio.power = next_u32();
  device.radio.tail = next_u64();

  if (!is(next_line(), "ration")) give_up("expected ration");
  coalescer_Ration ration;
  ration.wake_ups = next_u32();
  ration.span = next_time();

  coalescer_PhoneOrProblem made = coalescer_Phone_new(&device, &ration);
  free(depths->data);
  if (made.kind == coalescer_PhoneOrProblem_failed) give_up_on(made.failed);
  return made.ok;
}

// ---- Keeping the clock ----

static void follow_plan(Replay *replay, int64_t now, const char *what, coalescer_Plan plan) {
  if (now > replay->woke_at) {
    replay->battery_wake_ups += !replay->is_charging;
    replay->charger_wake_ups += replay->is_charging;
  }

  replay->firings += plan.fire.size;
  replay->woke_at = now;
  replay->wake_at = plan.wake_at;

  if (!replay->is_quiet) {
    printf("%6" PRId64 " %-9s", now, what);
    for (size_t i = 0; i < plan.fire.size; i++) {
      printf(" fire %" PRIu32 "/%" PRIu64 ",", plan.fire.data[i].program, plan.fire.data[i].id);
    }
    printf(" sleep at depth %" PRId64, plan.depth);
    if (plan.wake_at.is_some) printf(" until %" PRId64, plan.wake_at.value);
    putchar('\n');
  }

  coalescer_drop_Plan(&plan);
}

static void follow(Replay *replay, int64_t now, const char *what, coalescer_PlanOrProblem answer) {
  if (answer.kind == coalescer_PlanOrProblem_failed) give_up_on(answer.failed);
  follow_plan(replay, now, what, answer.ok);
}

// A program's request may be refused, which is part of the replay and not a fault in the workload.
static void refuse(Replay *replay, int64_t now, const char *what, coalescer_Problem problem) {
  if (problem == coalescer_Problem_meter_full) give_up_on(problem);
  replay->refusals++;
  coalescer_Str why = coalescer_explain(problem);
  if (!replay->is_quiet) printf("%6" PRId64 " %-9s refused: %.*s\n", now, what, (int)why.size, why.data);
}

static void request(Replay *replay, int64_t now, const char *what, coalescer_PlanOrProblem answer) {
  if (answer.kind == coalescer_PlanOrProblem_failed) {
    refuse(replay, now, what, answer.failed);
  } else {
    follow_plan(replay, now, what, answer.ok);
  }
}

static void offer(Replay *replay, int64_t now, const coalescer_Timer *timer) {
  coalescer_OfferOrProblem answer = coalescer_Phone_offer_timer(&replay->phone, timer);
  if (answer.kind == coalescer_OfferOrProblem_failed) {
    refuse(replay, now, "offer", answer.failed);
  } else {
    follow_plan(replay, now, answer.ok.is_on_standby ? "standby" : "offer", answer.ok.plan);
  }
}

static void sleep_until(Replay *replay, int64_t now) {
  if (now < replay->woke_at) give_up_on(coalescer_Problem_clock_went_back);
  if (now > coalescer_max_time) give_up_on(coalescer_Problem_time_out_of_range);
  while (replay->wake_at.is_some && replay->wake_at.value <= now) {
    int64_t alarm = replay->wake_at.value;
    follow(replay, alarm, "alarm", coalescer_Phone_wake(&replay->phone, alarm));
  }
}

static void interrupt(Replay *replay, int64_t now, uint32_t program, bool uses_radio) {
  follow(replay, now, "interrupt", coalescer_Phone_interrupt(&replay->phone, now, program, uses_radio));
}

// A program that makes a request while the phone is asleep has to wake it first.
static void run_program(Replay *replay, int64_t now, uint32_t program) {
  if (now > replay->woke_at) interrupt(replay, now, program, false);
}

static void play(Replay *replay, int64_t now, const char *event) {
  if (is(event, "set")) {
    coalescer_Timer timer = next_timer();
    run_program(replay, now, timer.program);
    request(replay, now, event, coalescer_Phone_set_timer(&replay->phone, &timer));
  } else if (is(event, "offer")) {
    coalescer_Timer timer = next_timer();
    run_program(replay, now, timer.program);
    offer(replay, now, &timer);
  } else if (is(event, "cancel")) {
    uint32_t program = next_u32();
    uint64_t id = next_u64();
    run_program(replay, now, program);
    request(replay, now, event, coalescer_Phone_cancel(&replay->phone, program, id));
  } else if (is(event, "ration")) {
    uint32_t program = next_u32();
    uint32_t wake_ups = next_u32();
    run_program(replay, now, 0);  // It's the phone that sets a ration, and not the program.
    request(replay, now, event, coalescer_Phone_set_ration(&replay->phone, program, wake_ups));
  } else if (is(event, "interrupt")) {
    uint32_t program = next_u32();
    interrupt(replay, now, program, next_uses_radio());
  } else if (is(event, "plug") || is(event, "unplug")) {
    replay->is_charging = is(event, "plug");
    follow(replay, now, event, coalescer_Phone_set_charging(&replay->phone, now, replay->is_charging));
  } else {
    give_up("expected set, offer, cancel, ration, interrupt, plug, unplug or end");
  }
}

static void summarize(const Replay *replay, int64_t now) {
  coalescer_ReportOrProblem report = coalescer_Phone_report(&replay->phone, now);
  if (report.kind == coalescer_ReportOrProblem_failed) give_up_on(report.failed);
  printf("wake-ups %" PRId64 ", firings %" PRId64 ", refusals %" PRId64 "\n",
         replay->battery_wake_ups, replay->firings, replay->refusals);
  if (replay->charger_wake_ups > 0) {
    printf("wake-ups on the charger %" PRId64 "\n", replay->charger_wake_ups);
  }

  for (size_t i = 0; i < report.ok.delays.size; i++) {
    coalescer_Delays delays = report.ok.delays.data[i];
    printf("program %" PRIu32 " standby %" PRId64 ", late %" PRId64 ", overdue %" PRId64
           ", longest delay %" PRId64 "\n",
           delays.program, delays.standby, delays.late, delays.overdue, delays.longest_delay);
  }

  for (size_t i = 0; i < report.ok.charges.size; i++) {
    coalescer_Charge charge = report.ok.charges.data[i];
    printf("program %" PRIu32 " pays %" PRId64 "\n", charge.program, charge.energy);
  }

  printf("total %" PRId64 "\n", report.ok.total);
  coalescer_drop_Report(&report.ok);
}

int main(int argc, char **argv) {
  bool is_quiet = argc == 2 && is(argv[1], "-q");
  if (argc > 1 && !is_quiet) {
    fputs("usage: replay [-q] < WORKLOAD\n", stderr);
    return 2;
  }

  Replay replay = {.phone = read_phone(), .is_quiet = is_quiet};

  // Without a first plan, the phone would sleep at its first depth until something happened.
  follow(&replay, 0, "start", coalescer_Phone_wake(&replay.phone, 0));

  int64_t now;
  for (;;) {
    const char *first = next_line();
    if (!first) give_up("the workload has no end line");
    now = to_number(first, INT64_MAX);
    sleep_until(&replay, now);
    const char *event = strtok(NULL, blanks);
    if (is(event, "end")) break;
    play(&replay, now, event);
  }

  if (next_line()) give_up("there's more after the end line");
  summarize(&replay, now);
  coalescer_drop_Phone(&replay.phone);
  if (fflush(stdout) != 0 || ferror(stdout)) give_up("can't write the output");
}
