# Swells while the pianist holds the lever up, and then fades back to where it began.
routine
  loudness                  # This stays on the stack until the last fade.
top:
  lever  push 20  gt  jump_if_zero done
  loudness  push 120  lt  jump_if_zero done
  lever  push 8  div  dup  loudness  add  swell
  push 10  gt  jump_if_zero lift
  push 127  sustain  jump rest
lift:
  push 0  sustain
rest:
  push 2  wait  jump top
done:
  push 8  fade  end

# A cycle with two ways in, which no loop can express.
routine
  lever  push 64  lt  jump_unless_zero weak
strong:
  push 60  push 100  accent  push 1  wait
weak:
  push 64  push 40  accent  push 1  wait
  beat  push 4  lt  jump_unless_zero strong
  end
