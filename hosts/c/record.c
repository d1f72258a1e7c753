// Records a run of the simulated fan at a fixed speed, with the model in control.
//
//     record [--with-speed] SPEED AMPS_D AMPS_Q AMPS_D AMPS_Q ... > run.csv
//
// Each pair of targets lasts for 100 cycles. The first line of the run repeats the arguments. With
// --with-speed, the timer is late, and the model is given its delay and the motor's data.
#include <stdio.h>
#include <stdlib.h>
#include <string.h>

#include "rig.h"

int main(int argc, char **argv) {
  bool uses_speed = argc > 1 && strcmp(argv[1], "--with-speed") == 0;
  int speed_at = uses_speed ? 2 : 1, numbers = argc - speed_at;
  if (numbers < 3 || numbers % 2 != 1) {
    fputs("usage: record [--with-speed] SPEED AMPS_D AMPS_Q ...\n", stderr);
    return 2;
  }

  printf("# record");
  for (int i = 1; i < argc; i++) printf(" %s", argv[i]);
  puts("\ncurrent_a,current_b,current_c,angle,target_d,target_q");

  Setup setup = {&fan, .is_late = uses_speed, .uses_speed = uses_speed};
  Rig rig = with_model(start(setup, atof(argv[speed_at])));
  for (int pair = speed_at + 1; pair < argc; pair += 2) {
    for (int cycle = 0; cycle < 100; cycle++) {
      run(&rig, 1, (Amps){atof(argv[pair]), atof(argv[pair + 1])});
      foc_Inputs inputs = rig.inputs;
      printf("%d,%d,%d,%d,%d,%d\n", inputs.current_a, inputs.current_b, inputs.current_c,
             inputs.angle, inputs.target_d, inputs.target_q);
    }
  }
}
