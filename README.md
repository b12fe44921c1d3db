# Exhibits on Public Display

An HTTP service that records when each planning exhibit was available, and works out the earliest
hearing that the town's notice rules allow.
