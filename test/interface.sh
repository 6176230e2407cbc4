#!/bin/sh
# Runs the tests of what only a C caller can see.
. test/common.sh

build tests hosts/c/tests.c
dist/tests
