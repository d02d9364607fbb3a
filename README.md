# Your Yesterday, My Tomorrow

A cooperative game for two who live the same week in opposite directions, served over plain TCP.
