#!/bin/sh
# Runs the built program, $PROGRAM, on real files. It starts in an empty folder.
set -e

mkdir shop
: > shop/__init__.py
echo 'class Base: pass' > shop/base.py
printf 'from shop.base import Base\nopen("was-run", "w")\nclass Item(Base): pass\n' > shop/item.py

# A package's own name is found even from inside it.
(cd shop && "$PROGRAM" .) > out
grep -qF 'order: Item, Base, object' out
test ! -e shop/was-run

# Nothing there is changed or added, not even a __pycache__.
cp -R shop before
"$PROGRAM" shop > out
diff -r before shop
test ! -e was-run

echo 'class Piped: pass' | "$PROGRAM" /dev/stdin | grep -qF 'order: Piped, object'

# A file's name can't send escapes to the terminal.
echo 'class A: pass' > "$(printf 'a\033[2J.py')"
"$PROGRAM" a*.py > out
test "$(tr -cd '\033' < out | wc -c)" = 0

code=0
"$PROGRAM" missing 2> err || code=$?
test "$code" = 2
grep -qF 'no such file or folder' err
