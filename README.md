# Sensor source broker

A broker that accepts several sensors for one measurement, and forwards only the trusted one.
