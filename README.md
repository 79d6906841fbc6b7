# shopsim

A library for C that runs a machine shop forward, with and without a proposed order.
