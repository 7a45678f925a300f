# Paired Reads in Step

A TCP server that receives two matching FASTQ files over separate connections, and publishes shards in which every read has its partner.
