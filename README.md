# Me and My Feedback

A game for the terminal. Steer with the arrows, stop with Space and quit with Q.

    stet build
    tmp/main
