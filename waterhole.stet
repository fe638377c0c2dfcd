// Runs the herds at a waterhole, for a game that teaches guides where and when to park.
