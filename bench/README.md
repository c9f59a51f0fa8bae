# Speed
To run the benchmark, from the package's folder:

    stet build bench/main.stet -o tmp/bench && tmp/bench

The benchmark reads 100 MB exports in 64 KB chunks, and takes every record's position. These are its times on one Xeon core with AVX-512, and a 1 MB record limit doesn't change them.

| Export | Adding up every field's bytes | Taking just the fields' sizes |
|-|-|-|
| Customers, one in a thousand damaged | 82 ms | 25 ms |
| Every field quoted | 76 ms | 23 ms |
| Short numbers | 290 ms | 48 ms |
| Long quoted notes | 21 ms | 17 ms |

The gap between the columns is the caller's own loop. The reader holds 80 to 150 KB for these, of which 64 KB is its copy of the chunk. So very large chunks cost memory and speed.

The benchmark also reads every column through a `NamedReader`. By place, that takes up to a quarter longer than the first column here. With just the sizes it takes up to 1.4 times as long, or twice for the short numbers. Asking by name adds about 3 ns a value, and about 20 if the name isn't spelled as in your list, or shares a hash with another there. Rows before the header take about 100 ns each if they're short. A row that may be a later header has its names sorted, which takes 60 ms for 100,000. The length of your list adds nothing to a row's time, even a header's.

With a comment byte, the customers' sizes take the same 25 ms if one line in 10,000 is a comment. They take 36 ms at one in 100, and 75 ms at one in 10.

The scanner reads at half the index's speed or less. Overlong records and comments are skipped at 300 to 600 MB a second.
