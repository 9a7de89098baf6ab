#!/bin/sh
# Compares all 1,440 minutes, where the gate compares every fifth. Run it from the project's top.
set -e
stet build
SITE=site/tmp/site test/moments_look_the_same.mjs 1
SITE=site/tmp/site test/complaints_look_the_same.mjs 1
