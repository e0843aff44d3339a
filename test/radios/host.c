// The hardware for these radios. It gives them the numbers on standard input, and prints each beep.

#include <stdio.h>
#include "radio.h"

int64_t radio_Hardware_next(void) {
  int next;
  return scanf("%d", &next) == 1 ? next : -1;
}

void radio_Hardware_beep(void) { puts("beep"); }

int main(void) { radio_run(); }
