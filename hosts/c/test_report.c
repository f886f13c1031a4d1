// Prints the morning report's line for each reason, since the demo's night doesn't reach them all.
#define main run_the_demo
#include "overnight.c"
#undef main

int main(void) {
  for (director_Reason reason = 0; reason <= director_Reason_too_low_to_trust; reason++) {
    director_Outcome outcome = {.kind = director_Outcome_measure_again, .measure_again = reason};
    for (int metal = 0; metal < METAL_COUNT; metal++) print_outcome("farm well", metal, outcome);
  }
}
