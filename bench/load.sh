#!/bin/sh
# A smallholder's round of what-ifs, to time a build on. It runs $PROGRAM 428 times, and leaves each
# output in the folder that it's given, so that `diff -r` can compare two builds' answers.
set -eu

out=$1
mkdir -p "$out"
for seed in 1 2 3 4; do
  rain=$out/rain-$seed.csv
  "$PROGRAM" weather --seed $seed > "$rain"

  turn=0
  for roof in 50 100 150 200 250 300 350 400 450 500; do
    for use in 50 155 261 367 472 578 683 789 894 1000; do
      turn=$((turn + 1))
      case $(((turn + roof / 50) % 2)) in 0) format= ;; 1) format=--csv ;; esac
      "$PROGRAM" size "$rain" --roof $roof --use $use $format > "$out/size-$seed-$roof-$use"
    done
  done

  holding="--roof 150 --use 261"
  "$PROGRAM" size "$rain" $holding --tanks 100-150000/10 --csv > "$out/every-size-$seed"
  for tank in 1000 5000 20000 50000 150000; do
    "$PROGRAM" levels "$rain" $holding --tank $tank > "$out/levels-$seed-$tank"
  done
done
