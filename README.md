# The Speck in Your Eye
Read a page against the clock while a floater drifts after your gaze.

    stet build
    tmp/main FILE
