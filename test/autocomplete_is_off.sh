#!/bin/sh
# A browser saves what's entered in a page to its disk, unless told not to. So every form and box in
# the page's source has to say autocomplete="off", or be written inside a form that does.
cd "$(dirname "$0")/.." || exit
exec python3 - <<'END'
import pathlib, re, sys

# These take only someone's own address and password, which a password manager should fill in.
sign_in_files = ["sign_in.stet", "reset_screens.stet", "account_screen.stet"]

# A tag's attributes, as far as the > that isn't in a string or in braces.
def attributes(source, start):
    depth = 0
    for token in re.finditer(r'"(?:[^"\\]|\\.)*"|[{}>]', source[start:]):
        depth += {"{": 1, "}": -1}.get(token[0], 0)
        if token[0] == ">" and depth == 0:
            return source[start:start + token.start()]

problems = []
for path in sorted(pathlib.Path("site/src").rglob("*.stet")):
    source, is_in_form = path.read_text(), False
    for tag in re.finditer(r"<(/form|form|input|textarea|select|Field|combobox\.\w+|\w+\.Search)\b", source):
        given = attributes(source, tag.end())
        setting = re.search(r"autocomplete=(\S+?)(?:\s|/?$)", given)
        if tag[1] == "/form":
            is_in_form = False
        elif path.name in sign_in_files and (tag[1] == "form" or re.search('type="(email|password)"', given)):
            pass
        elif tag[1] == "input" and given.strip() == ".../":
            pass  # This is Field's own, which is checked wherever a Field is drawn.
        elif setting[1] == '"off"' if setting else is_in_form:
            is_in_form = is_in_form or tag[1] == "form"
        else:
            line = source.count("\n", 0, tag.start()) + 1
            problems.append(f'{path}:{line}: <{tag[1]}> needs autocomplete="off"')

sys.exit("\n".join(problems) or None)
END
