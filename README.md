# shots

Recognizes what a barista was doing from an espresso machine's log, and finds which neighboring
actions disturbed each shot.
