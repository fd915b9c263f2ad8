// Steadies the pitch of a tape recording, by following the mains hum that was recorded with it.
