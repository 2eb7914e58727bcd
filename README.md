# Wind Hold Beacon

A UDP beacon that tells crews working at height to stop or resume work, from an anemometer's samples.
