#!/bin/sh
# Runs the C tests of signals that are weak, or whose strength swings.
exec sh hosts/c/tests/run.sh confidences rolloffs swings
