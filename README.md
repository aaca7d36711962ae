# scanner
A driver that shares one analog converter among many sensors.
