#!/bin/sh
# A claim can't name the browser's own calls, so the claims about the canvas's words name
# brush.write. This checks that nothing goes round it. It expects that one call, so it also fails
# if its pattern stops matching.
calls=$(grep -rEo --include='*.stet' '\b(fill|stroke)_text\b' site/src)
if [ "$calls" != "site/src/scene/brush.stet:fill_text" ]; then
  echo "Only brush.write may paint words, but these are the calls that do:"
  echo "$calls"
  exit 1
fi
