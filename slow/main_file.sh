#!/bin/sh
# Releases the package by its main file, which leaves out the calls that the demo and the scripts
# make. Run it from the package's top.
set -eu

stet release reroot.stet
