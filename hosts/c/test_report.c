// Prints the morning report's line for each reason, since the demo's night doesn't reach them all.
#define main run_the_demo
#include "overnight.c"
#undef main

int main(void) {
  for (director_Reason reason = 0; reason <= director_Reason_too_low_to_trust; reason++) {
    print_outcome("farm well", (director_Outcome){.kind = director_Outcome_measure_again, .measure_again = reason});
  }
}
