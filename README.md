# Genetic Variant Network

Draws the network of DNA variants in a rare animal's populations, as SPEC.md describes.
