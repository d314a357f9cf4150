# Platinum Thermometer Deviation Service

An HTTP service for a calibration lab's resistance thermometers. SPEC.md says what it's for.
