#!/usr/bin/env python3
# Plays whole investigations with gcc as the lost compiler, under several of its layout options.
# Then it checks relic's predictions for records that the investigation never saw.
import os, platform, random, re, shutil, subprocess, sys

if not shutil.which("gcc") or platform.machine() != "x86_64":
    with open(os.environ["SKIP_FILE"], "w") as file:
        file.write("needs gcc on x86-64")
    sys.exit(0)

# Each option, and some of what's known of it from gcc's manual and the ABI.
COMPILERS = [
    ([], ["long double alignment 16", "bit-field packing shared", "bit order low first"]),
    (["-mms-bitfields"], ["bit-field packing whole", "bit-field unit apart"]),
    (["-fpack-struct=2"], ["double alignment 2", "bit-field packing tight"]),
    (["-fsso-struct=big-endian"], ["bit-field packing shared", "bit order high first"]),
]
INTEGERS = {"char": 8, "short": 16, "int": 32, "long": 64, "long long": 64}
TYPES = list(INTEGERS) + ["float", "double", "long double", "void *"]


def relic(*arguments):
    return subprocess.run([os.environ["PROGRAM"], *arguments], capture_output=True, text=True)


def run_c(source, flags):
    if "-fsso-struct=big-endian" in flags:
        # Unlike a real big-endian machine, gcc won't take the address of a member in this mode.
        difference = r"\(char \*\) &?v\.(\w+) - \(char \*\) &v"
        source = re.sub(difference, r"__builtin_offsetof(typeof(v), \1)", source)
    command = ["gcc", "-w", "-DNEWER_TYPES", *flags, "-x", "c", "-", "-o", "probe"]
    subprocess.run(command, input=source, text=True, check=True)
    return subprocess.run(["./probe"], capture_output=True, text=True, check=True).stdout


def words(text):
    return [" ".join(line.split()) for line in text.splitlines()]


def investigate(flags):
    notebook = run_c(relic("start").stdout, flags)
    for _ in range(12):
        with open("notebook", "w") as file:
            file.write(notebook)
        proposal = relic("next", "notebook", "--program", "--bit-fields", "all")
        if proposal.returncode == 3:
            return
        assert proposal.returncode == 0, proposal.stdout + proposal.stderr + notebook
        notebook += 2 * run_c(proposal.stdout, flags)  # as if it had been run again
    sys.exit(f"{flags}: too many experiments\n{notebook}")


# Returns random declarations, and a program that prints their layouts as `predict` would.
def random_records(rng):
    declarations, statements = "", ""
    for number in range(60):
        name, members = f"r{number}", ""
        statements += f'puts("struct {name}"); {{ static struct {name} v; char *p = (char *) &v;\n'
        for index in range(rng.randint(1, 7)):
            kind, (integer, bits) = rng.random(), rng.choice(list(INTEGERS.items()))
            if kind < 0.2 and index > 0:
                members += f" {integer} :{rng.choice([0, rng.randint(1, bits)])};"
            elif kind < 0.55:
                members += f" unsigned {integer} m{index}:{rng.randint(1, rng.choice([8, bits]))};"
                statements += (
                    f"v.m{index} = 1; for (at = 0; !p[at]; at++); "
                    f'printf("{name}.m{index} certain %d bit %d\\n", at, __builtin_ctz(p[at])); '
                    f"v.m{index} = 0;\n"
                )
            else:
                inner = [f"struct r{earlier}" for earlier in range(min(number, 4))]
                members += f" {rng.choice(TYPES + inner)} m{index}{rng.choice(['', '', '[3]'])};"
                offset = f"offsetof(struct {name}, m{index})"
                statements += f'printf("{name}.m{index} certain %zu\\n", {offset});\n'
        declarations += f"struct {name} {{{members} }};\n"
        statements += f'printf("sizeof {name} certain %zu\\n", sizeof v); }}\n'
    headers = "#include <stddef.h>\n#include <stdio.h>\n"
    return declarations, f"{headers}{declarations}int main() {{ int at;\n{statements}}}\n"


def random_expression(rng, depth):
    if depth == 0:
        return rng.choice(["1", "2", "3", "010", "0xB", "SUM"])
    a, b, c = (random_expression(rng, rng.randrange(depth)) for _ in range(3))
    operator = rng.choice("+ - * < > <= >= == != & ^ | && ||".split())
    others = [f"({a})", f"{rng.choice('-~!')} {a}", f"{a} ? {b} : {c}", f"{a} / 2", f"{a} % 3"]
    shifts = [f"((({a}) & 7) + 1 << 1)", f"({a} >> 1)"]  # C can't shift a negative number left.
    return rng.choice([f"{a} {operator} {b}"] * 5 + others + shifts)


# The same for a header, with unions, typedefs, inner records, macros and conditionals.
def random_header(rng):
    header, statements, types = "#define SUM 2+3\n", [], list(TYPES)

    def define(name, holder):
        kind, members, rows = rng.choice(["struct", "union"]), "", ""
        for index in range(rng.randint(1, 4)):
            member, length = f"{name}_{index}", f"[(({random_expression(rng, 3)}) & 3) + 1]"
            if rng.random() < 0.15:
                members += f"{define(member, f'{holder}.{member}')} {member};\n"
            else:
                one, other = (f"{rng.choice(types)} {member}" for _ in range(2))
                members += f"#if {random_expression(rng, 3)}\n{one};\n#else\n{other}{length};\n#endif\n"
            offset = f"offsetof(typeof({holder}), {member})"
            rows += f'printf("{name}.{member} certain %zu\\n", {offset});\n'
        size = f'printf("sizeof {name} certain %zu\\n", sizeof {holder});\n'
        statements.append(f'puts("{kind} {name}");\n{rows}{size}')
        return f"{kind} {{\n{members}}}"

    for number in range(60):
        name = f"t{number}"
        header += f"typedef {define(name, f'(*({name} *) 0)')} {name}, *{name}p, {name}a[2];\n"
        if number < 4:
            types += [name, f"{name}p", f"{name}a"]
    return header, f"#include <stddef.h>\n#include <stdio.h>\n{header}int main() {{{''.join(statements)}}}"


def compare(printed, program, flags):
    predicted = [line for line in words(printed.stdout) if line]
    actual = words(run_c(program, flags))
    wrong = [pair for pair in zip(predicted, actual) if pair[0] != pair[1]]
    assert printed.returncode == 0 and predicted == actual, (flags, wrong[:5], printed.stderr, program)


# Asks gcc where each path leads. `keyword` makes a type of a record's name.
def compare_paths(printed, declarations, keyword, flags):
    rows = [line for line in words(printed.stdout) if re.match(r"[rt]\d+\.", line)]
    assert printed.returncode == 0 and any("[0]." in row for row in rows), printed.stderr

    # An array of the header's array types has one `[0]` in a path, where C needs two.
    command = ["gcc", "-E", "-x", "c", "-"]
    plain = subprocess.run(command, input=declarations, capture_output=True, text=True, check=True)
    grids = re.findall(r"\bt\da (\w+\[)", plain.stdout)
    statements = ""
    for row in rows:
        label = row.split()[0]
        name, path = label.split(".", 1)
        path = re.sub(r"\w+\[", lambda it: it[0] + "0][" * (it[0] in grids), path)
        if " bit " in row:
            statements += (
                f"{{ static {keyword} {name} v; char *p = (char *) &v; int at = 0; "
                f"v.{path} = 1; while (!p[at]) at++; "
                f'printf("{label} certain %d bit %d\\n", at, __builtin_ctz(p[at])); }}\n'
            )
        else:
            statements += f'printf("{label} certain %zu\\n", offsetof({keyword} {name}, {path}));\n'
    program = f"#include <stddef.h>\n#include <stdio.h>\n{declarations}int main() {{{statements}}}"
    actual = words(run_c(program, flags))
    assert rows == actual, (flags, [pair for pair in zip(rows, actual) if pair[0] != pair[1]][:5])


for flags, known in COMPILERS:
    investigate(flags)
    status = words(relic("status", "notebook").stdout)
    assert status[1].startswith("Surviving sets of rules: 1 of"), (flags, status)
    for fact in known:
        assert any(f"{line} ".startswith(f"{fact} ") for line in status), (flags, fact, status)

    declarations, program = random_records(random.Random(1))
    compare(relic("predict", "notebook", declarations), program, flags)
    compare_paths(relic("predict", "notebook", declarations, "--inner"), declarations, "struct", flags)

    header, program = random_header(random.Random(1))
    with open("random.h", "w") as file:
        file.write(header)
    compare(relic("header", "notebook", "random.h"), program, flags)
    compare_paths(relic("header", "notebook", "random.h", "--inner"), header, "", flags)
