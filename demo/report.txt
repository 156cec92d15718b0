Found 16 places with 316 presses of a budget of 5,000. Replaying the routes took 13 presses.
Every button was tried at least 2 times in every place.

Tiles never reached (1)
  [Dark], shown at #0 [Heat] (row 3, column 3) on "Home"
    route: (the start)

No way home (1)
  #14 [Try again] on "Enter your PIN"
    route: down x2, select, down, select
    entered by select at #12 [Parental lock] on "Settings"
    also trapped: #15 [Forgot it] on "Enter your PIN"
    |   Enter your PIN
    |
    |   [   Try again   ]  [   Forgot it   ]

Surprising jumps (1)
  down at #8 [Alien] on "Home": goes to [Fargo], and not to [Dark]
    route: right x2

Back loses the viewer's place (1)
  select at #3 [Lost] on "Home": back at #9 [Play] on "Lost" goes to #0 [Heat] (row 3, column 3) on "Home"
    route: down, right

Unreliable buttons (1)
  back at #7 [Play] on "Fargo"
    route: down, select
    sometimes does nothing
    sometimes leads to #1 [Fargo] on "Home"

Crashes (1)
  select at #11 [Network] on "Settings": the prototype exited with code 1
    route: down x2, select

Fewest presses found for each title (11)
  0  Heat           (the start)
  1  Fargo          down
  1  Play           select
  1  Up             right
  2  Alien          right x2
  2  Lost           down, right
  2  Settings       down x2
  3  Network        down x2, select
  4  Parental lock  down x2, select, down
  5  Try again      down x2, select, down, select
  6  Forgot it      down x2, select, down, select, right

Where each button leads (. stays put, ? was never tried)
  up   down  left  right  select  back    from
  .    #1    .     #2     #4      quit    #0 [Heat] (row 3, column 3) on "Home"
  #0   #5    .     #3     #7      quit    #1 [Fargo] on "Home"
  .    #3    #0    #8     #10     quit    #2 [Up] on "Home"
  #2   #6    #1    .      #9      quit    #3 [Lost] on "Home"
  .    .     .     .      .       return  #4 [Play] on "Heat"
  #1   .     .     #6     #11     quit    #5 [Settings] on "Home"
  #3   .     #5    .      #4      quit    #6 [Heat] (row 7, column 22) on "Home"
  .    .     .     .      .       ./#1    #7 [Play] on "Fargo"
  .    #1    #2    .      #13     quit    #8 [Alien] on "Home"
  .    .     .     .      .       #0      #9 [Play] on "Lost"
  .    .     .     .      .       #2      #10 [Play] on "Up"
  .    #12   .     .      crash   #5      #11 [Network] on "Settings"
  #11  .     .     .      #14     #5      #12 [Parental lock] on "Settings"
  .    .     .     .      .       #8      #13 [Play] on "Alien"
  .    .     .     #15    .       .       #14 [Try again] on "Enter your PIN"
  .    .     #14   .      .       .       #15 [Forgot it] on "Enter your PIN"
